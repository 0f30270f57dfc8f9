// The garden, and any old verse or tune that the crab has been asked to play again.
//
// An encore is played on the bristles like any other verse. The garden waits meanwhile, and the
// encore lasts a whole number of sways, so the crab ends up just where the garden left off.
import ./almanac { VerseNumber }
import ./arm
import ./bristles { Bristle }
import ./current { Current }
import ./garden { Garden }
import ./rhythm { Motion, sway }
import ./tune_rules { Tune }
import ./verse { Verse }

type BeatsLeft = Int where 0 <= it < 2 * sway

// The ▷ that was pressed, in the calendar, in the tin or on a link's offer.
pub type Request = harvest(Verse) | kept(Tune) | offered(Tune)

// A tune has no number of its own, so it stands in for the verse that's growing.
fn Request.verse(self, growing: VerseNumber) -> Verse {
  claim match self {
    :harvest(harvest) => result == harvest
    :kept(played) | :offered(played) => result.name() == played.name and every bristle: Bristle {
      result.ripeness(bristle) == (if played.has(bristle) { 100 } else { 0 })
    }
  }

  match self {
    :harvest(harvest) => harvest
    :kept(played) | :offered(played) => Verse.sown(played, growing, arm.full)
  }
}

// There's no request while the crab only comes round after an encore was stopped.
data Encore { request: Request?, verse: Verse, beats_left: BeatsLeft }

pub type Stage { pub readonly garden: Garden, encore: Encore? = none }
  // An encore that's asked for during a harvest starts where the next sway does.
  claim if @garden.motion is :combing(_) { (@encore?.beats_left else 0) % sway == 0 }

pub fn Stage.new(take growing: Garden) -> Stage {
  claim result.garden == growing and result.encore is none

  Stage { garden: growing }
}

// What's being played again, or will be once the crab has eaten.
pub fn Stage.requested(self) -> Request? { (try @encore).request }

pub fn Stage.motion(self) -> Motion {
  claim if @encore is none or @garden.motion is :combing(_) { result == @garden.motion }
  claim (result is :swaying(_)) == (@garden.motion is :swaying(_))

  if @encore is some(encore) and @garden.motion is :swaying(beat) {
    return :swaying(beat + 2 * sway - encore.beats_left)
  }

  @garden.motion
}

// A harvest comes between the last beat of one sway and the first of the next.
spec fn Stage.place_in_sway(self) -> Int {
  if @motion() is :swaying(beat) { beat % sway } else { sway - 1 }
}

pub fn Stage.heard(self) -> Verse {
  claim match @garden.motion {
    :combing(_) => @garden.harvests.last() == result
    :swaying(_) => result == (@encore?.verse else @garden.verse)
  }

  if @encore is some(encore) and @garden.motion is :swaying(_) { return encore.verse }
  @garden.heard()
}

// Plays this for at least a whole sway.
pub fn Stage.request(edit self, wanted: Request) {
  claim @garden == old @garden and @place_in_sway() == old @place_in_sway()
  claim @requested() == wanted
  claim @encore is some(encore)
    and encore.verse == wanted.verse(@garden.verse.number)
    and encore.beats_left >= sway

  @encore = Encore {
    request: wanted,
    verse: wanted.verse(@garden.verse.number),
    beats_left: @beats_to_come_round() + sway,
  }
}

// Goes back to the growing verse, which is fed again once the crab has come round.
pub fn Stage.end_encore(edit self) {
  claim @garden == old @garden and @requested() is none
  claim @heard() == @garden.heard() and @place_in_sway() == old @place_in_sway()
  claim (@encore?.beats_left else 0) < sway

  @encore = Encore { request: none, verse: @garden.verse, beats_left: @beats_to_come_round() }
}

pub fn Stage.sow(edit self, wanted: Tune?) {
  claim @garden.waiting == wanted and @encore == old @encore
  claim @garden.verse == old @garden.verse
    and @garden.harvests == old @garden.harvests
    and @garden.motion == old @garden.motion

  @garden.sow(wanted)
}

fn Stage.beats_to_come_round(self) -> Int { (@encore?.beats_left else 0) % sway }

// How many beats it will be until there's no encore, counting any harvest that it has to wait for.
spec fn Stage.beats_of_encore(self) -> Int {
  claim 0 <= result <= 86 and (result == 0) == (@encore is none)

  encore = @encore else return 0
  to_wait = if @garden.motion is :combing(beat) { rhythm.harvest_beats - beat } else { 0 }
  to_wait + encore.beats_left + 1
}

pub fn Stage.advance(edit self, current: Current, luck: Size) {
  // A panic here would stop the page's clock.
  claim never panics except [verse.numbers_run_out]
  claim terminates

  // An encore runs down to its end, keeping to its verse, and none begins by itself.
  claim @beats_of_encore() == max(old @beats_of_encore() - 1, 0)
  claim if @encore is some(encore) {
    (old @encore)?.verse == encore.verse and old @requested() == encore.request
  }

  // The garden waits while an encore is played. On any other beat, it moves on.
  claim if @encore is not none and old @garden.motion is :swaying(_) {
    @garden == old @garden
  } else {
    @garden == (old @garden).advanced(current, luck)
  }

  // The crab never skips a beat, even as an encore begins or ends.
  claim @place_in_sway()
    == (old @place_in_sway() + (if @motion() is :swaying(_) { 1 } else { 0 })) % sway

  if @garden.motion is :swaying(_) {
    if edit @encore is some(encore) and encore.beats_left > 0 {
      encore.beats_left -= 1
      return
    }

    @encore = none
  }

  @garden.advance(current, luck)
}
