// How bacteria ripen, spread and are combed off one arm.
import json { Json }
import ./bristles { Place, are_neighbors }

// A colony starts as a speck, is fit to eat once it's ripe, and stops growing when it's full.
pub const speck = 5
pub const ripe = 70
pub const full = 100

// A bare bristle has a ripeness of 0.
pub type Ripeness = Int where 0 <= it <= full

// The bacteria on one bristle. `source` is the place of the speck that they grew from.
pub data Colony { key place: Place, source: Place, ripeness: Ripeness }
pub Colony is Json

pub type SeedCount = Int where 2 <= it <= 3

// The first `seed_count` colonies are seeds, which the last harvest missed, and the rest are their
// sprouts. The `fallow` bristle was combed so clean that nothing takes on it until the next
// harvest.
pub type Arm {
  pub readonly colonies: List<Colony>,
  pub readonly seed_count: SeedCount,
  pub readonly fallow: Place,
}
  claim @colonies.size >= @seed_count
  claim every colony in @colonies { colony.ripeness >= speck and colony.place != @fallow }
  // allow(slow-guard): An arm has 13 places, so a longer list fails by its 14th colony.
  claim every i in 0..@colonies.size {
    every j in 0..i { @colonies[i].place != @colonies[j].place }
  }
  claim every i in 0..@seed_count { @colonies[i].source == @colonies[i].place }
  // Every sprout is next to the seed that it came from.
  claim every i in @seed_count..@colonies.size {
    are_neighbors(@colonies[i].place, @colonies[i].source)
      and any j in 0..@seed_count { @colonies[j].place == @colonies[i].source }
  }

pub Arm is Json

fn seed(place: Place, ripeness: Ripeness) -> Colony { Colony { place, source: place, ripeness } }

// Whether a harvest could have had these places on an arm: its seeds, and then at least one sprout.
pub fn is_crop(places: [Place], seed_count: SeedCount) -> Bool {
  places.size > seed_count
    and (every i in 0..places.size {
      every j in 0..i { places[i] != places[j] }
    })
    and (every i in seed_count..places.size {
      any j in 0..seed_count { are_neighbors(places[i], places[j]) }
    })
    and bristles.places.any(fallow => not places.has(fallow))
}

// An arm from a new packet. Its seeds are spaced out and have a head start, so that there's a tune
// to hear at once.
pub fn Arm.new(seed_count: SeedCount, luck: Size) -> Arm {
  claim result.seed_count == seed_count and result.sprout_count() == 0

  head_start = 35
  var colonies: List<Colony> = [seed(luck % 3, head_start), seed(6 + luck / 3 % 3, head_start)]
  if seed_count == 3 { colonies.push(seed(10 + luck / 9 % 3, head_start)) }
  Arm { colonies, seed_count, fallow: 5 }
}

// An arm with a colony of this ripeness at each of a crop's places, and nowhere else.
pub fn Arm.sown(places: [Place], seed_count: SeedCount, ripeness: Ripeness) -> Arm {
  require is_crop(places, seed_count) and ripeness >= speck
  claim result.seed_count == seed_count and result.places() == places
  claim every colony in result.colonies { colony.ripeness == ripeness }

  colonies =
    places.map(place => Colony { place, source: seed_for(place, places[..seed_count]), ripeness })
  fallow = bristles.places.first_where(place => not places.has(place)) else panic("it's all sown")
  Arm { colonies, seed_count, fallow }
}

fn seed_for(place: Place, seeds: [Place]) -> Place {
  if seeds.has(place) { return place }
  seeds.first_where(it => are_neighbors(place, it)) else panic("it's next to no seed")
}

pub fn Arm.sprout_count(self) -> Int { @colonies.size - @seed_count }

// The oldest comes first.
pub fn Arm.places(self) -> List<Place> {
  claim result.size == @colonies.size and every i, colony in @colonies { result[i] == colony.place }
  claim if @sprout_count() >= 1 { is_crop(result, @seed_count) }

  found = @colonies.map(colony => colony.place)
  prove bristles.places[@fallow] == @fallow and not found.has(@fallow)
  found
}

pub fn Arm.has(self, place: Place) -> Bool { @colonies.any(colony => colony.place == place) }

pub fn Arm.is_ripe(self) -> Bool { @colonies.all(colony => colony.ripeness >= ripe) }

pub fn Arm.ripeness(self, place: Place) -> Ripeness {
  claim (result > 0) == @has(place)
  claim every colony in @colonies {
    if colony.place == place { result == colony.ripeness }
  }

  @colonies.first_where(colony => colony.place == place)?.ripeness else 0
}

// Feeds one bristle. If it's bare, there's nothing on it to grow.
pub fn Arm.feed(edit self, place: Place, ration: Ripeness) {
  claim @seed_count == old @seed_count and @fallow == old @fallow
  claim @colonies.size == old @colonies.size
  claim every i, before in old @colonies {
    grown = if before.place == place {
      min(before.ripeness + ration, full)
    } else {
      before.ripeness
    }

    @colonies[i].place == before.place and @colonies[i].ripeness == grown
  }

  fed = @colonies.find_where(colony => colony.place == place) else return
  @colonies[fed].ripeness = min(@colonies[fed].ripeness + ration, full)
}

// The speck that could settle at this place, if it's free and a seed is next to it.
fn Arm.opening(self, place: Place) -> Colony? {
  if place == @fallow or @has(place) { return none }
  parent = try @colonies[..@seed_count].first_where(it => are_neighbors(it.place, place))
  Colony { place, source: parent.place, ripeness: speck }
}

// Whether the seeds have no neighbor left that a speck could settle on.
pub spec fn Arm.is_crowded(self) -> Bool {
  every place in bristles.places {
    every i in 0..@seed_count {
      if are_neighbors(@colonies[i].place, place) { place == @fallow or @has(place) }
    }
  }
}

// Spreads one speck from a seed to a bare neighbor, if there is one. The first always finds room.
pub fn Arm.spread(edit self, luck: Size) {
  claim @seed_count == old @seed_count and @fallow == old @fallow
  claim @colonies.size == old @colonies.size + (if (old self).is_crowded() { 0 } else { 1 })
  claim every i, before in old @colonies { @colonies[i] == before }
  claim @sprout_count() >= 1

  openings = bristles.places.filter_map(place => @opening(place))
  if openings.is_empty() { return }
  @colonies.push(openings[luck % openings.size])
}

// What the comb leaves. It takes the ripest colonies whole, and misses a speck of each of the rest.
pub fn Arm.combed(self) -> Arm {
  require @sprout_count() >= 1
  claim result.seed_count == @seed_count and result.sprout_count() == 0
  claim every left in result.colonies { left.ripeness == speck and @has(left.place) }
  claim @has(result.fallow)

  // No colony is spared while a less ripe one is eaten.
  claim every spared in @colonies {
    every eaten in @colonies {
      if result.has(spared.place) and not result.has(eaten.place) {
        spared.ripeness <= eaten.ripeness
      }
    }
  }

  // Among equals the oldest is eaten, or an arm that's full would keep the same seeds for ever.
  ripest_first = (copy @colonies).sorted_by(colony => -colony.ripeness)
  Arm {
    colonies: ripest_first[@sprout_count()..].map(colony => seed(colony.place, speck)),
    seed_count: @seed_count,
    fallow: ripest_first[0].place,
  }
}
