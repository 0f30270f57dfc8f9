// The link to a kept tune, which Share shows, and the button that copies it.
import browser
import widgets/toasts
import ./link
import ./tune_rules { Tune }

pub view ShareField(shared: Tune) {
  var origin = window.origin
  live address = "{@origin}/#{link.encode(shared)}"
  live id: HtmlName = "link-{link.encode(shared)}"

  task bring_into_view { Window.scroll_into_view(@id) }

  <p class="sharing" id={@id}>
    <input readonly aria-label="Link to {shared.name.text()}" value={@address}/>
    <button class="action" on.click={await copy_link(@address)}>"Copy"</button>
  </p>
}

fn copy_link(address: Str) {
  if await Clipboard.write(address) {
    toasts.show("The link is copied.")
  } else {
    toasts.show(
      "This browser wouldn't copy the link, so select it and copy it by hand.",
      kind: :warning,
    )
  }
}
