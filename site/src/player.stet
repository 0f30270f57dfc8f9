// The page's state, and the clock that moves it.
import tab
import ./flow
import ./garden { Garden }
import ./record { Saved }
import ./rhythm { beat_length }
import ./shed
import ./shelf
import ./sound
import ./speaker { Speaker }
import ./stage { Request, Stage }
import ./tune { Tune }
import ./verse { Verse }

// A beat's tones go to the speaker as it begins, so Pause has to let the picture finish that beat.
type Pace = going | finishing_beat | stopped

var playing = Stage(shed.calendar.resume() else Garden(luck()))

var pace: Pace = if Window.matches_media("(prefers-reduced-motion: reduce)") {
  :stopped
} else {
  :going
}

pub live is_paused = @pace != :going

live is_moving = match @pace {
  // The garden rests while it's neither seen nor heard.
  :going => tab.visible or sound.is_audible
  :finishing_beat => true
  :stopped => false
}

var beat_began = Clock.monotonic()
var beats_played = 0

// How much of this beat has gone by, from 0 to 1.
pub var part = 0.0

// A steady count of beats, by which the water and the weeds move.
pub live time = F64(@beats_played) + @part

pub live motion = @playing.motion()
pub live verse = @playing.garden.verse
pub live heard = @playing.heard()
pub live harvests = @playing.garden.harvests
pub live waiting = @playing.garden.waiting
pub live requested = @playing.requested()

// The request that's being heard, since one waits for a harvest to end.
pub live encore = if @motion is :swaying(_) { @requested } else { none }

// The number of the verse that's being heard, unless it's a tune from outside the calendar.
pub live heard_number: Int? = if @encore is none | some(:harvest(_)) { @heard.number } else { none }

live to_save = Saved.of(@playing.garden)

// Whether another tab has saved a different calendar, so that this garden's harvests aren't kept.
pub live is_supplanted = shed.calendar != @to_save

pub fn find_verse(number: Int) -> Verse? {
  if number == @verse.number { @verse } else { @harvests.first_where(it => it.number == number) }
}

fn luck() -> Size { Random.below(1_000_000_000) }

pub fn sow_afresh() {
  @playing = Stage(Garden(luck()))
  shed.replace_harvests(Saved {})
}

pub fn keep_this_garden() { shed.replace_harvests(@to_save) }

pub fn toggle_sowing(wanted: Tune) {
  @playing.sow(if @waiting == wanted { none } else { copy wanted })
}

// It may have been thrown out in another tab.
task cancel_what_is_thrown_out {
  run while @waiting is some(next) and not shelf.contents.tunes.has(next)

  @playing.sow(none)
}

pub fn toggle_pause() {
  @pace = if @is_paused { :going } else { :finishing_beat }
}

pub fn toggle_sound() {
  if sound.switch == :on { sound.mute() } else { listen() }
}

fn listen() {
  sound.switch_on()
  @pace = :going
}

pub fn toggle_encore(wanted: Request) {
  if @requested == wanted {
    @playing.end_encore()
  } else {
    @playing.request(wanted)
    listen()
  }
}

// Beats are kept by a timer, since a hidden tab gets no frames and the music should go on there.
task keep_time {
  run while @is_moving

  @beat_began = Clock.monotonic() - beat_length * (@part * 1000.0).to_int_clamped() / 1000
  loop {
    due = @beat_began + beat_length
    left = max(due - Clock.monotonic(), 0s)
    if tab.visible { await sleep(left) } else { await speaker.sleep_unseen(left) }
    if @is_paused {
      @part = 1.0
      @pace = :stopped
      return
    }

    // After a long gap, as when a laptop wakes, the crab carries on and doesn't rush to catch up.
    now = Clock.monotonic()
    @beat_began = if now - due > beat_length / 2 { now } else { due }

    // Sound that's on may still not be heard, as during a phone call.
    if tab.visible or (Speaker.keep_awake() and sound.is_audible) { play_beat() }
  }
}

fn play_beat() {
  @playing.advance(flow.current, luck())
  @beats_played += 1
  @part = 0.0
  if sound.switch == :on { sound.play_tones(@motion, @heard, flow.current, @beat_began) }
  if @motion == :combing(0) { shed.add_harvest(@to_save) }
}

task animate {
  run while @is_moving

  loop {
    _ = await Window.next_frame()
    elapsed = Clock.monotonic() - @beat_began
    @part = (elapsed.float_seconds() / beat_length.float_seconds()).clamp(0.0, 1.0)
  }
}
