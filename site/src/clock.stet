// The beat that moves the garden on, and when it pauses or rests.
import tab
import ./flow
import ./player
import ./rhythm { beat_length }
import ./sound
import ./speaker { Speaker }

// A beat's tones go to the speaker as it begins, so Pause has to let the picture finish that beat.
type Pace = going | finishing_beat | stopped

var pace: Pace = if Window.matches_media("(prefers-reduced-motion: reduce)") {
  :stopped
} else {
  :going
}

pub live is_paused = @pace != :going

pub fn pause() { @pace = :finishing_beat }

pub fn resume() { @pace = :going }

// The garden rests while this is false.
live is_seen_or_heard = tab.visible or sound.is_audible

live is_running = match @pace {
  :going => @is_seen_or_heard
  :finishing_beat => true
  :stopped => false
}

var beat_began = Clock.monotonic()
var beats_played = 0

// How much of this beat has gone by, from 0 to 1.
pub var part = 0.0

// A steady count of beats, by which the water and the weeds move.
pub live time = F64(@beats_played) + @part

// Beats are kept by a timer, since a hidden tab gets no frames and the music should go on there.
task keep_time {
  run while @is_running

  @beat_began = Clock.monotonic() - length_of(@part)
  while @is_running {
    due = @beat_began + beat_length
    await sleep_until(due)
    if @is_paused {
      @part = 1.0
      @pace = :stopped
      return
    }

    // After a long gap, as when a laptop wakes, the crab carries on and doesn't rush to catch up.
    now = Clock.monotonic()
    @beat_began = if now - due > beat_length / 2 { now } else { due }

    // A phone call takes a hidden page's sound away. The clock runs on, to keep asking for it back.
    is_interrupted = not tab.visible and not Speaker.keep_awake()
    if @is_seen_or_heard and not is_interrupted { play_beat() }
  }
}

// A browser slows a hidden page's timers, to as little as one a minute, until it has made some
// noise. A page that's turned up may have silent beats to play first, so a hidden one sleeps by the
// sound's clock, which isn't slowed.
fn sleep_until(due: MonotonicTime) {
  left = max(due - Clock.monotonic(), 0s)
  has_slept = not tab.visible and await Speaker.sleep(left) == :slept
  if not has_slept { await sleep(left) }
}

// A Duration can be scaled only by whole numbers, so a part of a beat is counted in thousandths.
fn length_of(part_of_beat: F64) -> Duration {
  thousandths = (part_of_beat * 1000.0).to_int_clamped()
  beat_length * thousandths / 1000
}

fn play_beat() {
  player.advance(flow.current)
  @beats_played += 1
  @part = 0.0
  if sound.switch == :on {
    sound.play_tones(player.motion, player.heard, flow.current, @beat_began)
  }

  player.save_any_new_harvest()
}

task animate {
  run while @is_running

  loop {
    _ = await Window.next_frame()
    elapsed = Clock.monotonic() - @beat_began
    @part = (elapsed.float_seconds() / beat_length.float_seconds()).clamp(0.0, 1.0)
  }
}
