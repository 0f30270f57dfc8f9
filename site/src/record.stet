// How a harvest changes the saved record, which every tab shares.
import ./garden { harvests_kept }
import ./verse { Verse }

// `latest` is all of one garden's harvests, ending with the one that it has just made.
pub fn after_harvest(saved: [Verse], latest: [Verse]) -> List<Verse> {
  // No saved harvest is lost, but for the oldest in a full record.
  claim every i, harvest in saved {
    result.has(harvest) or (i == 0 and saved.size == harvests_kept)
  }

  // Nor does an old one come back once it has been dug up.
  claim every harvest in result { saved.has(harvest) or latest.last() == harvest }

  latest
}
