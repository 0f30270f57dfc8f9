// The tune that a link has brought, which is offered above the packet.
import router
import ./dots { TuneDots }
import ./encore { EncoreButton }
import ./keep_button { KeepButton }
import ./link

pub view Offer() {
  live fragment = router.fragment()

  // A link may be pasted into a page that's already open, and scrolled down.
  task bring_into_view {
    run while link.is_for_tune(@fragment)
    restart on @fragment

    Window.scroll("html", 0, 0)
  }

  if not link.is_for_tune(@fragment) { return }

  <div class="slip">
    if link.decode(@fragment) is some(offered) {
      title = "the offered {offered.name.text()}"
      <section class="offer" aria-label="A tune from a link">
        <p><small>"A tune for you"</small><b class="name">{offered.name.text()}</b></p>
        <TuneDots shown={offered}/>
        <span class="buttons">
          <EncoreButton wanted={:offered(offered)} title={title}/>
          <KeepButton wanted={offered} title={title}/>
          <Dismiss/>
        </span>
      </section>
    } else {
      <div class="notice">
        <p role="alert">"This link's tune couldn't be read"</p>
        <Dismiss/>
      </div>
    }
  </div>
}

view Dismiss() {
  <button
    class="action"
    on.click={
      router.replace("/")
      Window.focus("listen")
    }
  >
    "Dismiss"
  </button>
}
