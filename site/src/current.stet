// The current, which decides how the seep's food is shared between the arms.
import ./arm { Ripeness }
import ./bristles { Side }

// Below zero it favors the low arm, and above zero the high one.
pub type Current = Int where -2 <= it <= 2

// How strongly the current favors this arm.
pub fn favor(current: Current, side: Side) -> Current {
  if side == :high { current } else { -current }
}

pub const least_ration = 10

// What a bristle is fed each time that it passes through the rising water.
pub fn ration(current: Current, side: Side, luck: Size) -> Ripeness {
  claim result >= least_ration

  16 + 3 * favor(current, side) + luck % 5
}

// This arm's share of the sprouts that a verse has room for.
pub fn share(current: Current, side: Side, room: Int) -> Int {
  require 3 <= room <= 5
  claim 1 <= result < room

  low_share = match current {
    -2 => room - 1
    -1 => room / 2 + 1
    0 => room / 2
    1 => (room - 1) / 2
    else => 1
  }

  if side == :low { low_share } else { room - low_share }
}

pub proof fn the_favored_arm_gets_more(
  current: Current,
  favored: Side,
  other: Side,
  room: Int,
  luck: Size,
  other_luck: Size,
) {
  require favor(current, favored) > 0 and other != favored and 3 <= room <= 5
  claim ration(current, favored, luck) > ration(current, other, other_luck)
  claim share(current, favored, room) > share(current, other, room)
}
