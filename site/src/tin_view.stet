// The seed tin as it's drawn, with a row for each tune.
import browser
import widgets/dialog
import widgets/toasts
import ./dots { TuneDots }
import ./encore { EncoreButton }
import ./player
import ./share_field { ShareField }
import ./tin_rules
import ./tin_storage
import ./tune_rules { Tune }

// Whether the tin has been scrolled up to the middle of the window. Then style.css holds it still.
pub var is_tin_in_reach = false

fn watch_reach(tin_drawn: HTMLElement) {
  // An empty tin has nothing to reach for, and a test needs Chromium once anything is measured.
  await until not tin_storage.contents.tunes.is_empty()
  IntersectionObserver(
    entries => for entry in entries { @is_tin_in_reach = entry.is_intersecting },
    root_margin: "100% 0px -50%",
  ).observe(tin_drawn)
}

pub view SeedTin() {
  live tunes = tin_storage.contents.tunes

  <section class="tin" aria-label="Seed tin" tabindex="-1" on.mount={await watch_reach(element)}>
    <header>
      <h2>"Seed Tin"</h2>
      <b>"{@tunes.size} of {tin_rules.capacity}"</b>
    </header>
    <p class="hint" class.waiting={player.waiting is not none} role="status">
      if player.waiting is some(next) {
        "{next.name.text()} is waiting to be No. {player.verse.number + 1}."
      } else if @tunes.is_empty() {
        "Press Keep on a tune that you love."
      } else {
        "Sow a tune to make it the next verse."
      }
    </p>
    if not @tunes.is_empty() {
      <ul>
        for kept in @tunes key (kept.low, kept.high) { <KeptTune kept={kept}/> }
      </ul>
    }
  </section>
}

view KeptTune(kept: Tune) {
  var is_sharing = false

  name = kept.name.text()
  is_waiting = player.waiting == kept

  <li>
    <span class="title">
      <b class="name">{name}</b>
      if is_waiting { <small class="waiting">"waiting to be sown"</small> }
    </span>
    <TuneDots shown={kept}/>
    <span class="buttons">
      <EncoreButton wanted={:kept(kept)} title={name}/>
      <button
        class="action"
        aria-label="Sow {name}"
        aria-pressed={is_waiting}
        on.click={player.toggle_sowing(kept)}
      >
        "Sow"
      </button>
      <button
        class="action"
        aria-label="Share {name}"
        aria-expanded={@is_sharing}
        on.click={@is_sharing = not @is_sharing}
      >
        "Share"
      </button>
      <button
        class="action throw-out"
        aria-label="Throw out {name}"
        on.click={ask_to_throw_out(kept)}
      >
        "Throw out"
      </button>
    </span>
    if @is_sharing { <ShareField shared={kept}/> }
  </li>
}

action ask_to_throw_out(unwanted: Tune) {
  skip if running

  is_sure = await dialog.confirm(
    "Throw out {unwanted.name.text()}?",
    detail: "It will be gone from the tin, in every tab.",
    accept: "Throw it out",
    decline: "Keep it",
    is_destructive: true,
  )
  if not is_sure { return }

  row = await tin_storage.throw_out(unwanted) catch _ {
    toasts.show("The tin couldn't be saved, so that tune is still in it.", kind: :warning)
    return
  }

  // The focus goes to the row that takes its place, or to the tin itself if none is left.
  await next_draw()
  left = tin_storage.contents.tunes.size
  if row is some(emptied) and left > 0 {
    Window.focus_match(".tin .throw-out", min(emptied, left - 1))
  }
}
