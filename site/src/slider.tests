import random
import sim { always }
import test_tabs { BrowserTab, css, open_blank_tab, wait }
import ./helpers { FakeSpeaker, slid_to }
import ./speaker { Speaker }

with test_tabs, Speaker = FakeSpeaker {}

// A phone with the sound on, and Volume at 10.
fn open_phone() -> BrowserTab {
  tab = open_blank_tab()
  tab.add_touch_screen()
  tab.resize(390, 800)
  tab.store(:local, "volume", "10")
  tab.visit("/")
  tab.set_frame_rate(1)
  tab.tap("Listen")
  tab
}

// Puts a finger this far along a slider, and moves it by each of these offsets from there.
fn touch(tab: BrowserTab, slider: Str, fraction: F64, path: [(F64, F64)]) {
  box = tab.bounding_box(slider)
  (x, y) = (box.width * fraction, box.height / 2.0)
  tab.finger_down(slider, x, y)
  for (right, down) in path {
    scrolled = box.y - tab.bounding_box(slider).y
    tab.finger_move(slider, x + right, y + down + scrolled)
  }
}

// What the sliders and their labels show, and what's saved.
fn settings(tab: BrowserTab) -> List<Text> {
  [tab.value("Volume"), tab.value("Current"), tab.stored(:local, "volume") else "none"]
    + tab.texts(css(".controls p"))
}

const as_opened: List<Text> = ["10", "0", "10", "Volume 10", "Current Feeds both arms alike"]

test "a swipe up from either slider only scrolls" {
  set_time_limit(120s)
  tab = open_phone()
  (slider, drift) = (each("Volume", "Current"), each(0.0, 25.0))
  top = tab.bounding_box(slider).y
  always(
    () => settings(tab) == as_opened,
    () => {
      // A busy Chromium can lose half of a swipe's first move, so the finger goes well on from
      // there.
      touch(tab, slider, 0.9, [(drift, -200.0), (drift, -300.0), (drift, -400.0)])
      tab.finger_up()
      wait(1s)
    },
  )

  expect tab.bounding_box(slider).y < top - 150.0 and slid_to().is_empty()
}

test "a tap or a sideways drag sets a slider" {
  set_time_limit(120s)
  tab = open_phone()
  touch(tab, "Volume", 0.9, [])
  tab.finger_up()
  expect tab.value("Volume") == "90" and slid_to() == [90]

  touch(tab, "Volume", 0.9, [(-0.4 * tab.bounding_box("Volume").width, 0.0)])
  expect tab.value("Volume") == "50" and slid_to().last() == 50
  tab.finger_move("Volume", 0.0, 20.0)
  expect slid_to().last() == 0
  tab.finger_up()

  touch(tab, "Current", 0.98, [])
  tab.finger_up()
  expect settings(tab) == ["0", "2", "0", "Volume Silent", "Current Strongly favors the high arm"]
}

test "the mouse and the keys set a slider, even after a swipe" {
  set_time_limit(120s)
  tab = open_phone()
  touch(tab, "Volume", 0.9, [(0.0, -200.0)])
  tab.finger_up()
  tab.press_in("Volume", "right")
  width = tab.bounding_box("Volume").width
  tab.point_at("Volume", width * 0.9, 20.0)
  tab.pointer_down()
  tab.point_at("Volume", width * 0.5, 200.0)
  tab.pointer_up()
  tab.point_at("Volume", width * 0.2, 20.0)
  expect slid_to() == [15, 90, 50] and tab.value("Volume") == "50"
}

test "a slider that was tapped or swiped still follows another tab" {
  set_time_limit(120s)
  tab = open_phone()
  touch(tab, "Volume", 0.9, [(0.0, each(0.0, -200.0))])
  tab.finger_up()
  tab.store(:local, "volume", "35")
  expect tab.value("Volume") == "35"
}

test "a finger either scrolls the page or sets a slider, and never both" {
  set_time_limit(480s)
  tab = open_phone()
  (slider, least, most, step) = each(("Volume", 0.0, 100.0, 5.0), ("Current", -2.0, 2.0, 1.0))
  var rng = random.new(1), scrolls = 0, drags = 0
  for _ in 0..30 {
    // The page can scroll either way from here.
    tab.scroll_by(css("html"), 0.0, tab.bounding_box(slider).y - 400.0)
    (box, before) = (tab.bounding_box(slider), settings(tab))

    // It wobbles as it lands, sets off in any direction, and then veers.
    angle = rng.float() * 6.283
    (right, down) = (60.0 * angle.cos(), 60.0 * angle.sin())
    path = [
      (rng.float() * 24.0 - 12.0, 0.0),
      (right, down),
      (right + rng.float() * 60.0 - 30.0, down + rng.float() * 60.0 - 30.0),
    ]
    (x, y) = (box.width * (0.2 + 0.6 * rng.float()), box.height * (0.1 + 0.8 * rng.float()))
    tab.finger_down(slider, x, y)
    var has_changed = settings(tab) != before, has_scrolled = false
    for (dx, dy) in path {
      tab.finger_move(slider, x + dx, y + dy + box.y - tab.bounding_box(slider).y)
      has_changed = has_changed or settings(tab) != before
      has_scrolled = has_scrolled or tab.bounding_box(slider).y != box.y
    }

    tab.finger_up()
    if has_scrolled {
      expect not has_changed and settings(tab) == before
      scrolls += 1
    } else if right.abs() > down.abs() {
      under_finger = least + (most - least) * ((x + path[2].0) / box.width).clamp(0.0, 1.0)
      expect (tab.value(slider).to_float() else panic("it's a number")).is_near(under_finger, step)
      drags += 1
    }
  }

  expect scrolls >= 8 and drags >= 8
}
