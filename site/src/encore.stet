// The ▷ of a harvest or a tune.
import icons { Icon }
import ./clock
import ./player
import ./sound
import ./stage { Request }

pub view EncoreButton(wanted: Request, title: Str) {
  is_requested = player.requested == wanted

  // On a link's offer, it's what a visitor should press first.
  is_prominent = wanted is :offered(_)
  label = if is_requested {
    "Stop {title}"
  } else if wanted is :harvest(_) {
    "Hear {title} again"
  } else {
    "Hear {title}"
  }

  <button
    class={if is_prominent { "primary" } else { "encore" }}
    class.requested={is_requested}
    aria-label={label}
    data-tip={label}
    on.click={toggle_encore(wanted)}
  >
    <Icon name={if is_requested { icons.square } else { icons.play }}/>
    if is_prominent {
      if is_requested { "Stop" } else { "Hear" }
    }
  </button>
}

fn toggle_encore(wanted: Request) {
  if player.requested == wanted {
    player.end_encore()
  } else {
    player.request_encore(wanted)
    sound.switch_on()
    clock.resume()
  }
}
