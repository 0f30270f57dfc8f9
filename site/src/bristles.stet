// The crab's bristles, and the note that each one is tuned to.
import json { Json }

pub const per_arm = 13

// The low arm is on the left of the picture, and the high arm is on the right.
pub type Side = low | high
pub Side is Json

// Places are counted from the elbow to the claw.
pub type Place = Int where 0 <= it < per_arm

pub const places: List<Place> = [0, 1, 2, 3, 4, 5, 6, 7, 8, 9, 10, 11, 12]

pub data Bristle { side: Side, place: Place }

pub const all: List<Bristle> =
  Side.all.flat_map(side => places.map(place => Bristle { side, place }))

// Long and short bristles alternate, so their tips stand in two staggered rows.
pub fn is_long(place: Place) -> Bool { place % 2 == 0 }

// A tip has up to four neighbors: one on each side in its own row, and the same in the other row.
pub fn are_neighbors(a: Place, b: Place) -> Bool { a != b and -2 <= a - b <= 2 }

// How many steps of the scale this bristle is above the keynote. Each row climbs the scale toward
// the claw, and the short row starts two steps up, so a tune zigzags and isn't just a scale.
pub fn Bristle.degree(self) -> Int {
  at_elbow = if @side == :low { 3 } else { 11 }
  at_elbow + @place / 2 + (if is_long(@place) { 0 } else { 2 })
}

// This is why a speck that spreads is heard as a variation: its note is new, but close by.
pub proof fn neighbors_sound_close(side: Side, a: Place, b: Place) {
  require are_neighbors(a, b)
  claim 1 <= (Bristle { side, place: a }.degree() - Bristle { side, place: b }.degree()).abs() <= 2
}

pub proof fn the_low_arm_is_lower(a: Place, b: Place) {
  claim Bristle { side: :low, place: a }.degree() < Bristle { side: :high, place: b }.degree()
}
