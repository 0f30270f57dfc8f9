// Where the tuning, the voice and the volume are saved in the browser, for every tab to share.
import storage
import ./tone { Instrument, Voice }
import ./tuning { Tuning }
import ./volume { Volume, full }

live chosen = storage.slot("instrument", Instrument {})

pub live instrument = @chosen.value

pub fn choose_tuning(wanted: Tuning) { @chosen.change(it => it.tuning = wanted) }

pub fn choose_voice(wanted: Voice) { @chosen.change(it => it.voice = wanted) }

// This has its own slot, so a volume that can't be read doesn't take the tuning and voice with it.
live saved_volume = storage.slot<Volume>("volume", full)

pub live volume = @saved_volume.value

pub fn choose_volume(wanted: Volume) { @saved_volume.set(wanted) }
