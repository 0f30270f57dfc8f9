// The front of the packet: its title, the living picture, and the controls.
import icons { Icon }
import ./advice
import ./clock
import ./flow
import ./player
import ./scene { Scene }
import ./settings_storage
import ./slider { Slider }
import ./sound
import ./volume

pub view Front() {
  <section class="packet front" aria-label="Front of the packet">
    <p class="flap">"Kiwa & Daughters · Seed Merchants to the Deep"</p>
    <div class="frame">
      <Title/>
      <div class="plate">
        <Scene/>
        <button class="nudge low" aria-label="Favor the low arm" on.click={flow.nudge(:low)}>
          <span><Icon name={icons.arrow_left}/>"Low arm"</span>
        </button>
        <button class="nudge high" aria-label="Favor the high arm" on.click={flow.nudge(:high)}>
          <span>"High arm"<Icon name={icons.arrow_right}/></span>
        </button>
      </div>
      <h2 class="ribbon">
        if player.heard_number is some(number) { "No. {number} · " }
        {player.heard.name().text()}
      </h2>
      <p class="progress">
        {advice.progress(player.motion, player.heard, player.verse, player.encore)}
      </p>
      <Controls/>
    </div>
  </section>
}

view Title() {
  <h1><small>"The Crab’s "</small>"Slow Garden"</h1>
  <p class="seal net"><span>"Net "<b>"26"</b>" notes"</span></p>
  <p class="seal depth"><span>"Sow at "<b>"1200"</b>" fathoms"</span></p>
}

fn toggle_sound() {
  if sound.switch == :on {
    sound.mute()
  } else {
    sound.switch_on()
    clock.resume()
  }
}

view Controls() {
  <div class="controls">
    <button id="listen" class="primary" on.click={toggle_sound()}>
      if sound.switch == :on {
        <Icon name={icons.volume_x}/>"Mute"
      } else {
        <Icon name={icons.volume_2}/>"Listen"
      }
    </button>
    <div class="volume">
      <p aria-hidden="true"><b>"Volume "</b>{volume.describe(settings_storage.volume)}</p>
      <Slider
        shape={:wedge}
        aria-label="Volume"
        aria-valuetext={volume.describe(settings_storage.volume)}
        min="0"
        max="100"
        step="5"
        setting={settings_storage.volume}
        on.slide={settings_storage.choose_volume(value)}
      />
    </div>
    <div class="current">
      <p aria-hidden="true"><b>"Current "</b>{advice.describe(flow.current)}</p>
      <Slider
        shape={:line}
        aria-label="Current"
        aria-valuetext={advice.describe(flow.current)}
        min="-2"
        max="2"
        setting={flow.current}
        on.slide={flow.set(value)}
      />
    </div>
    <button on.click={if clock.is_paused { clock.resume() } else { clock.pause() }}>
      if clock.is_paused {
        <Icon name={icons.play}/>"Resume"
      } else {
        <Icon name={icons.pause}/>"Pause"
      }
    </button>
  </div>
  if sound.switch == :unavailable {
    <p role="alert">"This browser can’t make sound, but the garden will still grow."</p>
  }
}
