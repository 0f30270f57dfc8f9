// What's kept in the browser between visits.
import json { Json }
import storage
import ./verse { Verse }

data Saved { harvests: List<Verse> = [] }
Saved is Json

live saved = storage.slot("garden", Saved {})

pub live harvests = @saved.value.harvests

pub fn keep_harvests(latest: [Verse]) { @saved.set(Saved { harvests: latest }) }
