// The ▷ of a harvest or a tune.
import icons { Icon }
import ./player
import ./stage { Request }

pub view EncoreButton(wanted: Request, title: Str) {
  is_requested = player.requested == wanted
  label = if is_requested {
    "Stop {title}"
  } else if wanted is :harvest(_) {
    "Hear {title} again"
  } else {
    "Hear {title}"
  }

  <button
    class="encore"
    class.requested={is_requested}
    aria-label={label}
    data-tip={label}
    on.click={player.toggle_encore(wanted)}
  >
    <Icon name={if is_requested { icons.square } else { icons.play }}/>
  </button>
}
