// A tune is what's kept of a harvest: its name, and the bristles that it was on.
import json { Json }
import ./almanac { Name }
import ./arm { is_crop }
import ./bristles { Bristle, Place, Side }
import ./verse { Verse, most_notes }

// Each arm's places are in the order that they grew, which settles the comb's ties.
pub type Tune {
  pub readonly name: Name,
  pub readonly low: List<Place>,
  pub readonly high: List<Place>,
}
  claim @low.size + @high.size <= most_notes
  claim is_crop(@low, 2) and is_crop(@high, 3)

pub Tune is Json

pub fn Tune.of(harvest: Verse) -> Tune {
  require harvest.has_new_notes()
  claim result.name == harvest.name()
  claim every bristle: Bristle { result.has(bristle) == (harvest.ripeness(bristle) > 0) }

  Tune { name: harvest.name(), low: harvest.low.places(), high: harvest.high.places() }
}

// It's none if no harvest could have been on these places.
pub fn Tune.checked(name: Name, low: [Place], high: [Place]) -> Tune? {
  if low.size + high.size > most_notes or not is_crop(low, 2) or not is_crop(high, 3) {
    return none
  }

  Tune { name, low, high }
}

pub fn Tune.places(self, side: Side) -> read List<Place> {
  if side == :low { @low } else { @high }
}

pub fn Tune.has(self, bristle: Bristle) -> Bool { @places(bristle.side).has(bristle.place) }

// Tunes on the same bristles are one tune, whatever they're called and however they grew.
pub fn Tune.is_same(self, other: Tune) -> Bool {
  claim result == every bristle: Bristle { @has(bristle) == other.has(bristle) }

  for side in Side.all {
    for place in bristles.places {
      bristle = Bristle { side, place }
      if @has(bristle) != other.has(bristle) { return false }
    }
  }

  true
}
