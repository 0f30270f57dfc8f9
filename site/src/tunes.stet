// The seed tin as it's drawn, and the button that puts a tune in it.
import widgets/toasts
import ./dots { TuneDots }
import ./encore { EncoreButton }
import ./shelf
import ./tin
import ./tune { Tune }

pub view SeedTin() {
  live tunes = shelf.contents.tunes

  <section class="tin" aria-label="Seed tin">
    <header>
      <h2>"Seed Tin"</h2>
      <b>"{@tunes.size} of {tin.capacity}"</b>
    </header>
    <DamageNotice/>
    if @tunes.is_empty() {
      <p class="hint">"When the crab grows a tune that you love, press its Keep."</p>
    } else {
      <ul>
        for kept in @tunes key (kept.low, kept.high) { <KeptTune kept={kept}/> }
      </ul>
    }
  </section>
}

view DamageNotice() {
  var is_showing = false

  // The notice stays after a Keep has replaced the damaged tin.
  task notice_damage {
    run while shelf.is_damaged

    @is_showing = true
  }

  if @is_showing {
    <div class="notice">
      <p role="alert">"The saved tin couldn't be read, so this one starts empty."</p>
      <button class="small" on.click={@is_showing = false}>"Dismiss"</button>
    </div>
  }
}

view KeptTune(kept: Tune) {
  name = kept.name.text()

  <li>
    <b class="name">{name}</b>
    <TuneDots shown={kept}/>
    <span class="buttons">
      <EncoreButton wanted={:kept(kept)} title={name}/>
    </span>
  </li>
}

// Once the tune is kept, this isn't disabled outright, since that would take its focus away.
pub view KeepButton(wanted: Tune, title: Str) {
  live is_kept = shelf.contents.has(wanted)

  <button
    class="keep"
    aria-label={if @is_kept { "Kept {title}" } else { "Keep {title}" }}
    aria-disabled={@is_kept}
    on.click={keep(wanted)}
  >
    if @is_kept { "Kept" } else { "Keep" }
  </button>
}

fn keep(wanted: Tune) {
  shelf.keep(wanted) catch e {
    reason = match e {
      tin.Full(_) => "The tin is full. Throw a tune out to make room."
      shelf.NotSaved(_) => "The tin couldn't be saved, so that tune wasn't kept."
    }

    toasts.show(reason, kind: :warning)
  }
}
