// The garden, and any old verse that the crab has been asked to play again.
//
// An encore is played on the bristles like any other verse. The garden waits meanwhile, and the
// encore lasts a whole number of sways, so the crab ends up just where the garden left off.
import ./current { Current }
import ./garden { Garden }
import ./rhythm { Motion, sway }
import ./verse { Verse }

type BeatsLeft = Int where 0 <= it < 2 * sway

data Encore { verse: Verse, beats_left: BeatsLeft }

pub type Stage { pub readonly garden: Garden, encore: Encore? = none }

pub fn Stage.new(take growing: Garden) -> Stage { Stage { garden: growing } }

// The number of the old verse that's being played, or will be once the crab has eaten.
pub fn Stage.requested(self) -> Int? {
  number = try @encore?.verse.number
  if number == @garden.verse.number { none } else { number }
}

pub fn Stage.motion(self) -> Motion {
  if @encore is some(encore) and @garden.motion is :swaying(beat) {
    return :swaying(beat + 2 * sway - encore.beats_left)
  }

  @garden.motion
}

pub fn Stage.heard(self) -> Verse {
  if @encore is some(encore) and @garden.motion is :swaying(_) { return encore.verse }
  @garden.heard()
}

// Plays this verse for at least a whole sway.
pub fn Stage.request(edit self, take wanted: Verse) {
  claim @garden == old @garden

  @encore = Encore { verse: wanted, beats_left: @beats_to_come_round() + sway }
}

// Goes back to the growing verse, which is fed again once the crab has come round.
pub fn Stage.end_encore(edit self) {
  claim @garden == old @garden and @requested() is none

  @encore = Encore { verse: @garden.verse, beats_left: @beats_to_come_round() }
}

fn Stage.beats_to_come_round(self) -> Int { (@encore?.beats_left else 0) % sway }

pub fn Stage.advance(edit self, current: Current, luck: Size) {
  if @garden.motion is :swaying(_) {
    if edit @encore is some(encore) and encore.beats_left > 0 {
      encore.beats_left -= 1
      return
    }

    @encore = none
  }

  @garden.advance(current, luck)
}
