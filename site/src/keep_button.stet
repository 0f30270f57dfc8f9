// The button that puts a tune in the tin, from the calendar or a link's offer.
import widgets/toasts
import ./tin_rules
import ./tin_storage
import ./tune_rules { Tune }

// Once the tune is kept, this isn't disabled outright, since that would take its focus away.
pub view KeepButton(wanted: Tune, title: Str) {
  live is_kept = tin_storage.is_kept(wanted)

  <button
    class="action keep"
    aria-label={if @is_kept { "Kept {title}" } else { "Keep {title}" }}
    aria-disabled={@is_kept}
    on.click={keep(wanted)}
  >
    if @is_kept { "Kept" } else { "Keep" }
  </button>
}

action keep(wanted: Tune) {
  queue if running

  await tin_storage.keep(wanted) catch e {
    reason = match e {
      tin_rules.Full(_) => "The tin is full. Throw a tune out to make room."
      tin_storage.NotSaved(_) => "The tin couldn't be saved, so that tune wasn't kept."
    }

    toasts.show(reason, kind: :warning)
  }
}
