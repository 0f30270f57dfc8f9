// How a harvest changes the saved record, which every tab shares.
import ./current { Current }
import ./garden { Garden, harvests_kept }
import ./verse { Verse }

// `latest` is all of one garden's harvests, ending with the one that it has just made. If another
// tab has changed the record, this garden no longer grows from it, and so leaves it alone.
pub fn after_harvest(saved: [Verse], latest: [Verse]) -> List<Verse> {
  // No saved harvest is lost, but for the oldest in a full record.
  claim every i, harvest in saved {
    result.has(harvest) or (i == 0 and saved.size == harvests_kept)
  }

  // Nor does an old one come back once it has been dug up.
  claim every harvest in result { saved.has(harvest) or latest.last() == harvest }

  newest = latest.last() else return saved
  longer = saved[(if saved.size == harvests_kept { 1 } else { 0 })..] + [newest]
  if longer == latest { longer } else { saved }
}

pub proof fn a_saved_garden_stays_saved(before: Garden, current: Current, luck: Size) {
  claim if before.advanced(current, luck) returns after {
    if after.motion == :combing(0) {
      after_harvest(before.harvests, after.harvests) == after.harvests
    }
  }
}
