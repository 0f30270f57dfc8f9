// What's kept in the browser between visits.
import json
import storage
import ./record { Saved }
import ./tone { Instrument, Voice }
import ./tuning { Tuning }
import ./verse { Verse }
import ./volume { Volume, full }

// Harvests that can't be resumed count as unreadable, so that storage keeps a copy of them.
fn read_saved(text: Str) -> Saved? {
  found = try json.try_decode<Saved>(text)
  if found.resume() is not none or holds_nothing(text) { found } else { none }
}

// This looks under every name, or harvests under a damaged one would pass for an empty calendar.
fn holds_nothing(text: Str) -> Bool {
  lists = json.try_decode<Map<Text, List<Verse>>>(text) else return false
  lists.all((_, verses) => verses.is_empty())
}

live saved = storage.slot("garden", Saved {}, from_text: read_saved)

pub live calendar = @saved.value
pub live is_damaged = @saved.is_unreadable

pub fn add_harvest(latest: Saved) { @saved.change(it => it = record.after_harvest(it, latest)) }

pub fn replace_harvests(wanted: Saved) { @saved.set(wanted) }

live chosen = storage.slot("instrument", Instrument {})

pub live instrument = @chosen.value

pub fn choose_tuning(wanted: Tuning) { @chosen.change(it => it.tuning = wanted) }

pub fn choose_voice(wanted: Voice) { @chosen.change(it => it.voice = wanted) }

// This has its own slot, so a volume that can't be read doesn't take the tuning and voice with it.
live saved_volume = storage.slot<Volume>("volume", full)

pub live volume = @saved_volume.value

pub fn choose_volume(wanted: Volume) { @saved_volume.set(wanted) }
