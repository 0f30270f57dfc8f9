// What's kept in the browser between visits.
import json { Json }
import storage
import ./tone { Instrument, Voice }
import ./tuning { Tuning }
import ./verse { Verse }

data Saved { harvests: List<Verse> = [] }
Saved is Json

live saved = storage.slot("garden", Saved {})

pub live harvests = @saved.value.harvests

pub fn keep_harvests(latest: [Verse]) { @saved.set(Saved { harvests: latest }) }

live chosen = storage.slot("instrument", Instrument {})

pub live instrument = @chosen.value

pub fn choose_tuning(wanted: Tuning) { @chosen.change(it => it.tuning = wanted) }

pub fn choose_voice(wanted: Voice) { @chosen.change(it => it.voice = wanted) }
