// Whether the sound is on, and what the speaker is told.
import ./current { Current }
import ./rhythm { Motion, beat_length }
import ./shed
import ./speaker { Speaker }
import ./verse { Verse }

pub type Switch = off | on | unavailable

pub var switch = Switch.off

pub live is_audible = @switch == :on and shed.volume > 0

pub fn switch_on() {
  @switch = if Speaker.switch_on(shed.volume) { :on } else { :unavailable }
}

pub fn mute() {
  Speaker.switch_off()
  @switch = :off
}

// It may have been changed in another tab.
task follow_volume {
  restart on shed.volume

  if @switch == :on { Speaker.set_volume(shed.volume) }
}

// Hands the speaker all the tones of a beat that has just begun.
pub fn play_tones(motion: Motion, heard: Verse, current: Current, began: MonotonicTime) {
  late = (Clock.monotonic() - began).float_seconds()
  for tone in shed.instrument.tones(motion, heard, current) {
    Speaker.play(tone, max(tone.delay * beat_length.float_seconds() - late, 0.0))
  }
}
