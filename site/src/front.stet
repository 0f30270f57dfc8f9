// The front of the packet: its title, the living picture, and the controls.
import icons { Icon }
import ./advice
import ./player
import ./scene { Scene }
import ./shed
import ./volume

pub view Front() {
  <section class="packet front" aria-label="Front of the packet">
    <p class="flap">"Kiwa & Daughters · Seed Merchants to the Deep"</p>
    <div class="frame">
      <Title/>
      <div class="plate">
        <Scene/>
        <button class="nudge low" aria-label="Favor the low arm" on.click={player.nudge(:low)}>
          <span><Icon name={icons.arrow_left}/>"Low arm"</span>
        </button>
        <button class="nudge high" aria-label="Favor the high arm" on.click={player.nudge(:high)}>
          <span>"High arm"<Icon name={icons.arrow_right}/></span>
        </button>
      </div>
      <h2 class="ribbon">
        if player.heard_number is some(number) { "No. {number} · " }
        {player.heard.name().text()}
      </h2>
      <p class="progress">
        {advice.progress(player.motion, player.heard, player.verse, player.encore)}
      </p>
      <Controls/>
    </div>
  </section>
}

view Title() {
  <h1><small>"The Crab’s "</small>"Slow Garden"</h1>
  <p class="seal net"><span>"Net "<b>"26"</b>" notes"</span></p>
  <p class="seal depth"><span>"Sow at "<b>"1200"</b>" fathoms"</span></p>
}

view Controls() {
  <div class="controls">
    <button id="listen" class="primary" on.click={player.toggle_sound()}>
      if player.sound == :on {
        <Icon name={icons.volume_x}/>"Mute"
      } else {
        <Icon name={icons.volume_2}/>"Listen"
      }
    </button>
    <div class="volume">
      <p aria-hidden="true"><b>"Volume "</b>{volume.describe(shed.volume)}</p>
      <input
        type="range"
        aria-label="Volume"
        aria-valuetext={volume.describe(shed.volume)}
        min="0"
        max="100"
        step="5"
        value={shed.volume}
        on.input={shed.choose_volume(value)}
      />
    </div>
    <div class="current">
      <p aria-hidden="true"><b>"Current "</b>{advice.describe(player.flow)}</p>
      <input
        type="range"
        aria-label="Current"
        aria-valuetext={advice.describe(player.flow)}
        min="-2"
        max="2"
        value={player.flow}
        on.input={player.set_flow(value)}
      />
    </div>
    <button on.click={player.toggle_pause()}>
      if player.is_paused {
        <Icon name={icons.play}/>"Resume"
      } else {
        <Icon name={icons.pause}/>"Pause"
      }
    </button>
  </div>
  if player.sound == :unavailable {
    <p role="alert">"This browser can’t make sound, but the garden will still grow."</p>
  }
}
