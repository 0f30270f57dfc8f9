// Whether the sound is on, and what the speaker is told.
import ./current { Current }
import ./rhythm { Motion, beat_length }
import ./settings_storage
import ./speaker { Speaker }
import ./verse { Verse }

pub type Switch = off | on | unavailable

pub var switch = Switch.off

pub live is_audible = @switch == :on and settings_storage.volume > 0

pub fn switch_on() {
  @switch = if Speaker.switch_on(settings_storage.volume) { :on } else { :unavailable }
}

pub fn mute() {
  Speaker.switch_off()
  @switch = :off
}

// It may have been changed in another tab.
task follow_volume {
  restart on settings_storage.volume

  if @switch == :on { Speaker.set_volume(settings_storage.volume) }
}

// Hands the speaker all the tones of a beat that has just begun.
pub fn play_tones(motion: Motion, heard: Verse, current: Current, began: MonotonicTime) {
  late = (Clock.monotonic() - began).float_seconds()
  for tone in settings_storage.instrument.tones(motion, heard, current) {
    Speaker.play(tone, max(tone.delay * beat_length.float_seconds() - late, 0.0))
  }
}
