// The seed tin as it's drawn, with a row for each tune.
import widgets/dialog
import widgets/toasts
import ./dots { TuneDots }
import ./encore { EncoreButton }
import ./player
import ./share_field { ShareField }
import ./tin_anchor { TinAnchor }
import ./tin_rules
import ./tin_storage
import ./tune_rules { Tune }

pub view SeedTin() {
  live tunes = tin_storage.contents.tunes

  <TinAnchor class="tin" aria-label="Seed tin" tabindex="-1">
    <header>
      <h2>"Seed Tin"</h2>
      <b>"{@tunes.size} of {tin_rules.capacity}"</b>
    </header>
    <p class="hint" class.waiting={player.waiting is not none} role="status">
      if player.waiting is some(next) {
        "{next.name.text()} is waiting to be No. {player.verse.number + 1}."
      } else if @tunes.is_empty() {
        "Press Keep on a tune that you love."
      } else {
        "Sow a tune to make it the next verse."
      }
    </p>
    if not @tunes.is_empty() {
      <ul>
        for kept in @tunes key (kept.low, kept.high) { <KeptTune kept={kept}/> }
      </ul>
    }
  </TinAnchor>
}

view KeptTune(kept: Tune) {
  var is_sharing = false

  name = kept.name.text()
  is_waiting = player.waiting == kept

  <li>
    <span class="title">
      <b class="name">{name}</b>
      if is_waiting { <small class="waiting">"waiting to be sown"</small> }
    </span>
    <TuneDots shown={kept}/>
    <span class="buttons">
      <EncoreButton wanted={:kept(kept)} title={name}/>
      <button
        class="action"
        aria-label="Sow {name}"
        aria-pressed={is_waiting}
        on.click={player.toggle_sowing(kept)}
      >
        "Sow"
      </button>
      <button
        class="action"
        aria-label="Share {name}"
        aria-expanded={@is_sharing}
        on.click={@is_sharing = not @is_sharing}
      >
        "Share"
      </button>
      <button
        class="action throw-out"
        aria-label="Throw out {name}"
        on.click={ask_to_throw_out(kept)}
      >
        "Throw out"
      </button>
    </span>
    if @is_sharing { <ShareField shared={kept}/> }
  </li>
}

action ask_to_throw_out(unwanted: Tune) {
  skip if running

  is_sure = await dialog.confirm(
    "Throw out {unwanted.name.text()}?",
    detail: "It will be gone from the tin, in every tab.",
    accept: "Throw it out",
    decline: "Keep it",
    is_destructive: true,
  )
  if not is_sure { return }

  row = await tin_storage.throw_out(unwanted) catch _ {
    toasts.show("The tin couldn't be saved, so that tune is still in it.", kind: :warning)
    return
  }

  // The focus goes to the row that takes its place, or to the tin itself if none is left.
  await next_draw()
  left = tin_storage.contents.tunes.size
  if row is some(emptied) and left > 0 {
    Window.focus_match(".tin .throw-out", min(emptied, left - 1))
  }
}
