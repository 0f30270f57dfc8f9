import ./player
import ./scene { Scene }
import ./speaker { Speaker, WebAudio }

with Speaker = WebAudio {}

view Page() {
  <main>
    <h1>"The Crab’s Slow Garden"</h1>
    <Scene/>
    <button on.click={player.toggle_sound()}>
      if player.sound == :on { "Mute" } else { "Listen" }
    </button>
    <button on.click={player.toggle_pause()}>
      if player.is_paused { "Resume" } else { "Pause" }
    </button>
  </main>
}
