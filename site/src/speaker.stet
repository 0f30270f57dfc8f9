// Plays tones through Web Audio. It's behind a port, so that tests can listen.
import browser
import random
import ./tone { Partial, Tone }
import ./volume { Volume, gain }

pub port Speaker {
  // Answers false if this browser can't make sound.
  switch_on(setting: Volume) -> Bool
  switch_off()

  // This is only for sound that's on, since it would undo `switch_off`.
  set_volume(setting: Volume)

  // Answers false while the device has taken the sound away, and asks to have it back.
  keep_awake() -> Bool
  play(tone: Tone, seconds_from_now: F64)

  // Sleeps by the sound's own clock, or answers at once if that isn't running.
  sleep(time: Duration) within forever -> slept | not_running
}

pub data WebAudio {}

pub WebAudio is Speaker {
  fn switch_on(self, setting: Volume) -> Bool { start(setting) }
  fn switch_off(self) { fade_to(0.0) }
  fn set_volume(self, setting: Volume) { fade_to(gain(setting)) }
  fn keep_awake(self) -> Bool { stay_running() }
  fn play(self, tone: Tone, seconds_from_now: F64) { schedule(tone, seconds_from_now) }
  fn sleep(self, time: Duration) -> Speaker.sleep { await play_silence(time) }
}

// Tones go in at `input`, and everything leaves through `output`. That comes after the echo and the
// limiter, so turning it down softens every sound alike.
data Mixer { context: AudioContext, input: GainNode, output: GainNode }

// A browser allows sound only after a click or a key press, so this is made when it's first needed.
var mixer: Mixer? = none

fn start(setting: Volume) -> Bool {
  if @mixer is none and window.supports("AudioContext") { @mixer = new_mixer(AudioContext()) }
  fade_to(gain(setting))
  wake()
  @mixer is not none
}

fn stay_running() -> Bool {
  if @mixer is some(mixer) and mixer.context.state == :running { return true }
  wake()
  false
}

// A phone suspends the sound for a call, and doesn't always start it again.
action wake() {
  restart if running

  if @mixer is some(mixer) {
    await mixer.context.resume() catch _ {}
  }
}

// The timer ends the wait if the device stops the sound's clock meanwhile.
fn play_silence(time: Duration) -> Speaker.sleep {
  if @mixer is some(mixer) and mixer.context.state == :running {
    silence = ConstantSourceNode(mixer.context, offset: 0)
    silence.connect(mixer.output)
    silence.start()
    silence.stop(mixer.context.current_time + time.float_seconds())
    await race(() => await sleep(time), () => { _ = await silence.next_ended() })
    :slept
  } else {
    :not_running
  }
}

fn fade_to(level: F64) {
  // Nothing is ever made louder than the limiter left it.
  proved require 0.0 <= level <= 1.0

  if @mixer is some(mixer) {
    mixer.output.gain.set_target_at_time(level, mixer.context.current_time, 0.04)
  }
}

fn new_mixer(context: AudioContext) -> Mixer {
  input = GainNode(context, gain: 1.7)
  echo = ConvolverNode(context, buffer: cavern(context))
  echo_level = GainNode(context, gain: 0.3)
  limiter = DynamicsCompressorNode(context, threshold: -9, knee: 8, ratio: 12)
  output = GainNode(context, gain: 0)
  input.connect(limiter)
  input.connect(echo)
  echo.connect(echo_level)
  echo_level.connect(limiter)
  limiter.connect(output)
  output.connect(context.destination)
  Mixer { context, input, output }
}

// The echo of a large, dark place: muffled noise that dies away over three seconds.
fn cavern(context: AudioContext) -> AudioBuffer {
  length = (3.0 * context.sample_rate).to_int_clamped()
  buffer = context.create_buffer(2, length, context.sample_rate)
  var rng = random.new(1)
  for channel in 0..2 {
    var samples = List<F32>(), muffled = 0.0
    for i in 0..length {
      muffled += 0.25 * (2.0 * rng.float() - 1.0 - muffled)
      samples.push(F32(muffled * (1.0 - F64(i) / F64(length)).powi(4)))
    }

    buffer.copy_to_channel(Float32Array(samples), channel)
  }

  buffer
}

fn schedule(tone: Tone, seconds_from_now: F64) {
  if @mixer is some(mixer) {
    // A suspended context's clock stands still, so tones would pile up and then sound all at once.
    if not stay_running() { return }

    panner = StereoPannerNode(mixer.context, pan: tone.pan())
    panner.connect(mixer.input)
    begins = mixer.context.current_time + seconds_from_now
    for partial in tone.partials { sine(mixer.context, partial, begins).connect(panner) }
  }
}

fn sine(context: AudioContext, partial: Partial, begins: F64) -> GainNode {
  peaks = begins + partial.attack
  wave = OscillatorNode(context, frequency: partial.frequency)
  envelope = GainNode(context, gain: 0)
  envelope.gain.set_value_at_time(0, begins)
  envelope.gain.linear_ramp_to_value_at_time(partial.level, peaks)
  envelope.gain.set_target_at_time(0, peaks, partial.decay / 7.0)
  wave.connect(envelope)
  wave.start(begins)
  wave.stop(peaks + partial.decay)
  envelope
}
