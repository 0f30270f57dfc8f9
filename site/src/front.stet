// The front of the packet: its title, the living picture, and the controls.
import browser
import icons { Icon }
import ./advice
import ./clock
import ./flow
import ./player
import ./point
import ./scene { Scene }
import ./settings_storage
import ./sound
import ./volume

pub view Front() {
  <section class="packet front" aria-label="Front of the packet">
    <p class="flap">"Kiwa & Daughters · Seed Merchants to the Deep"</p>
    <div class="frame">
      <Title/>
      <div class="plate">
        <Scene/>
        <button class="nudge low" aria-label="Favor the low arm" on.click={flow.nudge(:low)}>
          <span><Icon name={icons.arrow_left}/>"Low arm"</span>
        </button>
        <button class="nudge high" aria-label="Favor the high arm" on.click={flow.nudge(:high)}>
          <span>"High arm"<Icon name={icons.arrow_right}/></span>
        </button>
      </div>
      <h2 class="ribbon">
        if player.heard_number is some(number) { "No. {number} · " }
        {player.heard.name().text()}
      </h2>
      <p class="progress">
        {advice.progress(player.motion, player.heard, player.verse, player.encore)}
      </p>
      <Controls/>
    </div>
  </section>
}

view Title() {
  <h1><small>"The Crab’s "</small>"Slow Garden"</h1>
  <p class="seal net"><span>"Net "<b>"26"</b>" notes"</span></p>
  <p class="seal depth"><span>"Sow at "<b>"1200"</b>" fathoms"</span></p>
}

fn toggle_sound() {
  if sound.switch == :on {
    sound.mute()
  } else {
    sound.switch_on()
    clock.resume()
  }
}

view Controls() {
  <div class="controls">
    <button id="listen" class="primary" on.click={toggle_sound()}>
      if sound.switch == :on {
        <Icon name={icons.volume_x}/>"Mute"
      } else {
        <Icon name={icons.volume_2}/>"Listen"
      }
    </button>
    <div class="volume">
      <p aria-hidden="true"><b>"Volume "</b>{volume.describe(settings_storage.volume)}</p>
      <Slider
        aria-label="Volume"
        aria-valuetext={volume.describe(settings_storage.volume)}
        min="0"
        max="100"
        step="5"
        setting={settings_storage.volume}
        on.slide={settings_storage.choose_volume(value)}
      />
    </div>
    <div class="current">
      <p aria-hidden="true"><b>"Current "</b>{advice.describe(flow.current)}</p>
      <Slider
        aria-label="Current"
        aria-valuetext={advice.describe(flow.current)}
        min="-2"
        max="2"
        setting={flow.current}
        on.slide={flow.set(value)}
      />
    </div>
    <button on.click={if clock.is_paused { clock.resume() } else { clock.pause() }}>
      if clock.is_paused {
        <Icon name={icons.play}/>"Resume"
      } else {
        <Icon name={icons.pause}/>"Pause"
      }
    </button>
  </div>
  if sound.switch == :unavailable {
    <p role="alert">"This browser can’t make sound, but the garden will still grow."</p>
  }
}

// A finger is straying if it can no longer be a tap, and hasn't gone sideways.
type Finger = lifted | tapping(wanted: Int) | straying | sliding

// A finger that has moved less than this, in pixels, may yet set off in any direction.
const wobble = 16.0

// The browser moves a slider to a finger as it lands, though that may be the start of a scroll. So
// this turns that down until the finger has gone sideways, or has lifted where it landed.
view Slider(setting: Int, on.slide: Int, ...input) {
  var finger = Finger.lifted
  var landed_at = point.at(0.0, 0.0)

  <input
    type="range"
    value={setting}
    on.input={match @finger {
      :lifted | :sliding => on.slide(value)
      :tapping(_) => @finger = :tapping(value)
      :straying => {}
    }}
    on.pointerdown={@landed_at = point.at(event.client_x, event.client_y)}
    on.touchstart={
      // A touch can't be canceled if the page is already scrolling, and is just there to stop it.
      is_page_still = browser.event_of(event.handle)?.cancelable == true
      @finger = if is_page_still { :tapping(setting) } else { :straying }
    }
    on.pointermove={
      moved = point.at(event.client_x, event.client_y) - @landed_at
      if @finger is :tapping(_) | :straying and moved.length() > wobble {
        @finger = if moved.x.abs() > moved.y.abs() { :sliding } else { :straying }
      }
    }
    on.pointercancel={if @finger != :lifted { @finger = :straying }}
    on.touchend={
      if @finger is :tapping(wanted) { on.slide(wanted) }
      @finger = :lifted
    }
    on.touchcancel={@finger = :lifted}
    ...
  />
}
