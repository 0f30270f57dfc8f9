// The packet's running commentary.
import ./current { Current }
import ./rhythm { Motion }
import ./stage { Request }
import ./verse { Verse }

// What's happening to the verse that's being heard.
pub fn progress(motion: Motion, heard: Verse, growing: Verse, encore: Request?) -> Text {
  if motion is :combing(_) and growing.is_sown() {
    "Harvest. The crab combs in {heard.note_count()} notes, and clears the way for {growing.name().text()}."
  } else if motion is :combing(_) {
    "Harvest. The crab combs in {heard.note_count()} notes, and misses a few specks."
  } else if encore is some(request) {
    "Played from {source(request)}, while No. {growing.number} waits."
  } else if heard.is_sown() and heard.is_ready() {
    "In full song. The crab will dine after its fourth sway."
  } else if heard.is_sown() {
    "Sown from the tin. Its {heard.note_count()} specks are taking hold."
  } else if heard.is_ready() {
    "In full song. The crab will finish the phrase, and dine."
  } else if heard.sprout_count() > 0 {
    "Specks have spread next door, and are ripening."
  } else if heard.number == 1 {
    "Freshly sown. Five seeds are taking hold."
  } else {
    "Five specks of No. {heard.number - 1} are taking hold."
  }
}

table source(request: Request) -> Str {
  :harvest(_) => "memory"
  :kept(_)    => "the tin"
  :offered(_) => "a link"
}

pub table describe(current: Current) -> Str {
  -2   => "Strongly favors the low arm"
  -1   => "Favors the low arm"
  0    => "Feeds both arms alike"
  1    => "Favors the high arm"
  else => "Strongly favors the high arm"
}
