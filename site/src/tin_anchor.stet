// Holds the tin still as the calendar above it grows and turns. This file tells when the tin is in
// reach, and tin_anchor.css does the holding.
import browser
import ./tin_storage

// The section that the tin is drawn in.
pub view TinAnchor(children: view(), ...section) {
  // Whether it has been scrolled up to the middle of the window.
  var is_in_reach = false

  fn watch_reach(drawn: HTMLElement) {
    // An empty tin has nothing to reach for, and a test needs Chromium once anything is measured.
    await until not tin_storage.contents.tunes.is_empty()
    IntersectionObserver(
      entries => for entry in entries { @is_in_reach = entry.is_intersecting },
      root_margin: "100% 0px -50%",
    ).observe(drawn)
  }

  <section class.in-reach={@is_in_reach} on.mount={await watch_reach(element)} ...>
    children()
  </section>
}
