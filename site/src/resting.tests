// A hidden page plays on while it's heard, and otherwise rests.
import json
import random
import test_tabs { BrowserTab, css, role, wait }
import ./bristles { Bristle }
import ./calendar_rules { Saved }
import ./helpers {
  FakeSpeaker, bristles_with, comes_true, crab_drawn, grown_garden, open_garden, open_saved,
  slid_to, tones_played, wait_for_harvest,
}
import ./rhythm { beat_length }
import ./speaker { Speaker }

with test_tabs, Speaker = FakeSpeaker {}

test "the music keeps its time in a hidden tab" {
  tab = open_garden()
  tab.click("Listen")
  tab.hide()
  wait(beat_length * 32)
  expect tones_played().size == 2 * 26
}

type Step = toggle_sound | toggle_pause | toggle_hidden | reload | slide

test "the garden moves just when it's seen or heard and isn't paused" {
  set_time_limit(480s)
  tab = open_garden()
  var is_seen = true, is_on = false, setting = 100, was_paused = false
  var rng = random.new(1)
  for _ in 0..250 {
    match Step.all[rng.below(Step.all.size)] {
      :toggle_hidden => {
        is_seen = not is_seen
        if is_seen { tab.show() } else { tab.hide() }
      }
      :reload => {
        tab.reload()
        tab.set_frame_rate(1)
        is_on = false
        was_paused = false
      }
      :toggle_sound if is_seen => {
        tab.click(if is_on { "Mute" } else { "Listen" })
        is_on = not is_on
        if is_on { was_paused = false }
      }
      :slide => {
        setting = [0, 0, 5, 100][rng.below(4)]
        if is_seen {
          tab.type("Volume", "{setting}")
        } else {
          tab.store(:local, "volume", "{setting}")
        }
      }
      :toggle_pause if is_seen => {
        tab.click(if was_paused { "Resume" } else { "Pause" })
        was_paused = not was_paused
      }
      else => {}
    }

    wait(beat_length)
    before = crab_drawn(tab)
    wait(beat_length * 2)
    is_heard = is_on and setting > 0
    expect (crab_drawn(tab) != before) == ((is_seen or is_heard) and not was_paused)
  }
}

test "a page that's paused and hidden at once is still when it's shown" {
  tab = open_garden(frame_rate: 100)
  wait(280ms)
  tab.click("Pause")
  tab.hide()
  wait(90m)
  tab.show()
  shown_at = crab_drawn(tab)
  wait(1s)
  expect tab.is_visible("Resume") and crab_drawn(tab) == shown_at
  expect bristles_with(tab, "glow")
    == [Bristle { side: :low, place: 12 }, Bristle { side: :high, place: 0 }]
}

fn saved_numbers(tab: BrowserTab) -> List<Int> {
  text = tab.stored(:local, "garden") else return []
  json.decode<Saved>(text).harvests.map(it => Int(it.number))
}

test "a tab that's muted and forgotten keeps the tunes that were heard, and goes on when it's shown" {
  set_time_limit(120s)
  tab = open_saved(grown_garden(2))
  tab.click("Listen")
  expect comes_true(() => tab.is_visible("Five specks of No. 3 are taking hold."))
  tab.click("Mute")
  (crab, beads) = (crab_drawn(tab), tab.count(css(".cluster circle")))
  tab.hide()
  for _ in 0..90 {
    wait(1m)
    expect saved_numbers(tab) == [1, 2, 3]
  }

  tab.show()
  expect (crab_drawn(tab), tab.count(css(".cluster circle"))) == (crab, beads)

  // The first specks spread 8.1 seconds into a verse.
  wait(7s)
  expect tab.is_visible("Five specks of No. 3 are taking hold.")
  wait(2s)
  expect tab.is_visible("No. 4 · Dwarf Lullaby") and tab.count(css(".cluster")) == 7
}

test "a silent tab that's hidden doesn't take the save from the one that's listened to" {
  set_time_limit(120s)
  forgotten = open_garden()
  wait(20s)
  forgotten.hide()
  listened = open_garden()
  listened.click("Listen")
  for _ in 0..180 {
    wait(1s)
    expect listened.count(role(:alert)) == 0
  }

  expect saved_numbers(listened) == [1, 2, 3, 4] and listened.count(css(".encore")) == 4
}

test "a hidden page at 0 rests, and goes on from there when it's shown" {
  set_time_limit(240s)
  tab = open_saved(grown_garden(2))
  tab.click("Listen")
  expect comes_true(() => tab.is_visible("No. 4 · Dwarf Lullaby"))
  wait(10s)
  tab.type("Volume", "0")
  tab.hide()
  (calendar, crab) = (tab.stored(:local, "garden"), crab_drawn(tab))
  wait(1m)
  expect crab_drawn(tab) == crab
  wait(89m)
  expect tab.stored(:local, "garden") == calendar and crab_drawn(tab) == crab

  tab.show()
  wait(1s)
  expect tab.is_visible("Mute") and tab.is_visible("No. 4 · Dwarf Lullaby")
  expect tab.texts(css(".keep")).size == 3 and tab.count(css(".cluster")) > 5
  wait_for_harvest(tab)
  expect tab.is_visible("Keep No. 4") and slid_to().last() == 0
}

test "a hidden page rests at another tab's 0, and plays on when that's turned up" {
  set_time_limit(120s)
  first = open_garden()
  first.click("Listen")
  button: Str? = each(none, "Mute", "Pause")
  if button is some(pressed) { first.click(pressed) }
  first.hide()
  second = open_garden()
  second.click("Pause")
  second.type("Volume", "0")
  wait(150s)
  expect first.stored(:local, "garden") is none and tones_played().is_empty()

  second.type("Volume", each("5", "60"))
  wait(beat_length * 32 + 10ms)
  expect tones_played().size == if button is none { 2 * 26 } else { 0 }
}
