// Pause and Resume. The tests of a hidden page are in resting.tests.
import random
import test_tabs { BrowserTab, css, open_blank_tab, wait }
import ./bristles { Bristle, Place }
import ./helpers {
  FakeSpeaker, crab_drawn, open_garden, position, tones_played, tuft, wait_for_harvest,
}

with test_tabs, Speaker = FakeSpeaker {}

test "for someone who wants less motion, the crab waits to be asked" {
  tab = open_blank_tab()
  tab.set_reduced_motion(true)
  tab.visit("/")
  opened_at = crab_drawn(tab)
  wait(1s)
  expect tab.is_visible("Resume") and crab_drawn(tab) == opened_at
  tab.click("Listen")
  wait(500ms)
  expect tab.is_visible("Pause") and tab.count(css(".glow")) == 2
}

const frame = 10ms

// Lets these frames go by, pressing Pause or Resume before each one that's in `presses`. It expects
// each note's bristle to be lit and in its place as the note starts, and returns them in order.
fn listen_through(tab: BrowserTab, frames: Int, presses: [Int]) -> List<Bristle> {
  var coming = List<(F64, Bristle)>(), sounded = List<Bristle>()
  var noted = Speaker.play.calls.size
  for count in 0..frames {
    if presses.has(count) {
      tab.click(if tab.is_visible("Pause") { "Pause" } else { "Resume" })
      wait(0s)
    }

    now = (frame * count).float_seconds()
    for call in Speaker.play.calls[noted..] {
      coming.push((now + call.args.seconds_from_now, call.args.tone.bristle))
    }

    noted = Speaker.play.calls.size
    for (_, bristle) in coming.filter(it => it.0 <= now) {
      expect_touched(tab, bristle)
      sounded.push(bristle)
    }

    coming.retain(it => it.0 > now)
    wait(frame)
  }

  sounded
}

fn expect_touched(tab: BrowserTab, bristle: Bristle) {
  expect tab.count(css("{tuft(bristle)} .glow")) == 1
  root = position(tab, tuft(bristle))
  if tab.count(css(".comb")) > 0 {
    expect (position(tab, ".comb.{bristle.side.name} > g") - root).length() < 4.0
  } else {
    expect root.x.is_near(if bristle.side == :low { -188.0 } else { 188.0 }, 2.0)
  }
}

fn low(place: Place) -> Bristle { Bristle { side: :low, place } }
fn high(place: Place) -> Bristle { Bristle { side: :high, place } }

const comb_run = bristles.places.reversed().map(high) + bristles.places.reversed().map(low)

test "Pause lets the picture finish its beat, and Resume goes on with the next" {
  tab = open_garden(frame_rate: 100)
  tab.click("Listen")
  expect listen_through(tab, 28 + 27, [28]) == [low(12), high(0)]
  stopped_at = crab_drawn(tab)
  wait(5s)
  expect crab_drawn(tab) == stopped_at and tones_played().size == 2
  expect listen_through(tab, 27, [0]) == [low(11), high(1)]
}

test "a harvest that's paused and resumed several times is heard whole, under the comb" {
  set_time_limit(120s)
  tab = open_garden()
  wait_for_harvest(tab)
  tab.click("Listen")
  tab.set_frame_rate(100)
  presses = [136, 141, 146, 200, 205, 210, 215, 232, 260, 265, 300, 400, 405, 410]
  expect listen_through(tab, 650, presses) == comb_run
}

test "however Pause and Resume are pressed, each note is played once, in order, with its bristle lit" {
  set_time_limit(120s)
  is_harvest = each(false, true)
  var rng = random.new(each(1..=3))

  // Half of the presses come within 50 ms of the last, and the others within two beats.
  var presses = List<Int>(), latest = if is_harvest { 120 } else { 0 }
  for _ in 0..30 {
    latest += 1 + rng.below(if rng.below(2) == 0 { 5 } else { 54 })
    presses.push(latest)
  }

  tab = open_garden()
  if is_harvest { wait_for_harvest(tab) }
  tab.click("Listen")
  tab.set_frame_rate(100)
  a_sway = bristles.places.flat_map(place => [low(12 - place), high(place)])
    + bristles.places.flat_map(place => [low(place), high(12 - place)])
  in_order = if is_harvest { comb_run + a_sway } else { a_sway }
  sounded = listen_through(tab, latest + 150, presses)
  expect sounded.size >= 26 and sounded == in_order[..sounded.size]
}
