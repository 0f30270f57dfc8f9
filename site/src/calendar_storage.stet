// Where the calendar is saved in the browser, for every tab to share.
import json
import storage
import ./calendar_rules { Saved }
import ./verse { Verse }

// Harvests that can't be resumed count as unreadable, so that storage keeps a copy of them.
fn read_saved(text: Str) -> Saved? {
  found = try json.try_decode<Saved>(text)
  if found.resume() is not none or holds_nothing(text) { found } else { none }
}

// This looks under every name, or harvests under a damaged one would pass for an empty calendar.
fn holds_nothing(text: Str) -> Bool {
  lists = json.try_decode<Map<Text, List<Verse>>>(text) else return false
  lists.all((_, verses) => verses.is_empty())
}

live saved = storage.slot("garden", Saved {}, from_text: read_saved)

pub live calendar = @saved.value
pub live is_damaged = @saved.is_unreadable

pub fn add_harvest(latest: Saved) {
  @saved.change(it => it = calendar_rules.after_harvest(it, latest))
}

pub fn replace_harvests(wanted: Saved) { @saved.set(wanted) }
