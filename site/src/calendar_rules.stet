// What the saved calendar records, and how a harvest changes it. Every tab shares it.
import json { Json }
import ./current { Current }
import ./garden { Garden, harvests_kept }
import ./tune_rules { Tune }
import ./verse { Verse }

// `sown` is the tune that's growing after the last harvest, if that came from the tin.
pub data Saved { harvests: List<Verse> = [], sown: Tune? = none }
pub Saved is Json

pub fn Saved.of(growing: Garden) -> Saved {
  Saved { harvests: growing.harvests, sown: growing.verse.sown_tune() }
}

pub fn Saved.resume(self) -> Garden? { Garden.resume(@harvests, sown: @sown) }

// `latest` is all of one garden's record, ending with the harvest that it has just made. If another
// tab has changed the record, this garden no longer grows from it, and so leaves it alone.
pub fn after_harvest(saved: Saved, latest: Saved) -> Saved {
  // No saved harvest is lost, but for the oldest in a full record.
  claim every i, harvest in saved.harvests {
    result.harvests.has(harvest) or (i == 0 and saved.harvests.size == harvests_kept)
  }

  // Nor does an old one come back once it has been dug up.
  claim every harvest in result.harvests {
    saved.harvests.has(harvest) or latest.harvests.last() == harvest
  }

  // What was saved as growing stays so, until it's harvested.
  claim result == saved or (result.harvests.last() is some(last) and last.sown_tune() == saved.sown)

  newest = latest.harvests.last() else return saved
  longer = saved.harvests[(if saved.harvests.size == harvests_kept { 1 } else { 0 })..] + [newest]
  if longer == latest.harvests and newest.sown_tune() == saved.sown { latest } else { saved }
}

pub proof fn a_saved_garden_stays_saved(before: Garden, current: Current, luck: Size) {
  claim if before.advanced(current, luck) returns after {
    if after.motion == :combing(0) {
      after_harvest(Saved.of(before), Saved.of(after)) == Saved.of(after)
    } else {
      Saved.of(after) == Saved.of(before)
    }
  }
}
