import json
import test_tabs { BrowserTab, css, role, wait }
import ./bristles { Bristle }
import ./helpers {
  FakeSpeaker, bristles_rung, bristles_with, comes_true, fill_tin, grown_garden, grown_tunes,
  is_harvesting, marks, notes_of, open_garden, open_saved, throw_away, tin_names, wait_for_harvest,
}
import ./rhythm { beat_length }
import ./speaker { Speaker }

with test_tabs, Speaker = FakeSpeaker {}

test "a kept tune's ▷ is an encore, though the growing verse has the same name and number" {
  set_time_limit(240s)
  grown = grown_garden(2)
  kept = notes_of(grown.harvests[1])
  tab = open_saved(grown)
  tab.click("Keep No. 2")
  tab.click("New packet")
  tab.click("Dig it up")
  expect comes_true(() => tab.is_visible("Five specks of No. 1 are taking hold."))
  specks = bristles_with(tab, "cluster")
  tab.click("Hear Pale Murmur")
  wait(beat_length * 32)
  expect tab.is_visible("Mute") and tab.texts(css(".ribbon")) == ["Pale Murmur"]
  expect tab.is_visible("Played from the tin, while No. 2 waits.")
  expect tab.name_of(css(".requested")) == "Stop Pale Murmur"
  expect bristles_with(tab, "cluster") == kept and tab.count(css("li[aria-current=true]")) == 0
  rung = bristles_rung()
  expect rung.size == 2 * kept.size and Set.of(rung) == Set.of(kept)

  wait(beat_length)
  expect bristles_with(tab, "cluster") == specks and tab.count(css(".requested")) == 0
  expect tab.texts(css(".ribbon")) == ["No. 2 · Pale Murmur"]
  wait_for_harvest(tab)
  tab.click("Keep No. 2")
  expect tin_names(tab) == ["Pale Murmur", "Pale Murmur"]
}

test "a tune's ▷ and its harvest's are told apart, and each can be stopped" {
  tab = open_saved(grown_garden(3))
  tab.click("Keep No. 2")
  tab.click("Hear No. 2 again")
  expect tab.name_of(css(".requested")) == "Stop No. 2"
  tab.press_in("Hear Pale Murmur", "enter")
  expect tab.name_of(css(".requested")) == "Stop Pale Murmur"
  tab.press("enter")
  expect tab.is_visible("No. 4 · Dwarf Lullaby") and tab.is_focused("Hear Pale Murmur")
}

fn dwarf_lullaby() -> Tune {
  json.try_decode<Tune>(`{"name":{"habit":2,"kind":1},"low":[0,6,1],"high":[2,6,10,3,4,12,7]}`)
    else panic("it's a tune")
}

fn bristles_of(kept: Tune) -> List<Bristle> { bristles.all.filter(it => kept.has(it)) }

fn newest_row(tab: BrowserTab) -> Text? { tab.texts(css("ol .variety small")).last() }

fn status(tab: BrowserTab) -> List<Text> { tab.texts(css(".tin [role=status]")) }

const none_waiting: List<Text> = ["Sow a tune to make it the next verse."]

test "a sown tune is the next verse, and grows on its own bristles against the season and current" {
  set_time_limit(240s)
  notes = bristles_of(dwarf_lullaby())
  tab = open_saved(grown_garden(9))
  fill_tin(tab, [dwarf_lullaby()])
  tab.click("Sow Dwarf Lullaby")
  tab.type("Current", "-2")
  expect status(tab) == ["Dwarf Lullaby is waiting to be No. 11."]
  wait_for_harvest(tab)
  expect tab.has_text(css(".progress"), "and clears the way for Dwarf Lullaby.")
  expect marks(tab, 10, ".eaten") == bristles_with(tab, "cluster")
  expect marks(tab, 10, ".missed").is_empty() and status(tab) == none_waiting
  expect tab.texts(css("ol > li:nth-child(11) :is(.month, b, small)"))
    == ["Jan", "Dwarf Lullaby", "No. 11, from the tin"]
  wait(beat_length * 21)
  expect bristles_with(tab, "cluster").is_empty()

  wait(beat_length)
  expect tab.is_visible("No. 11 · Dwarf Lullaby") and tab.count(css(".cluster circle")) == 10
  expect tab.is_visible("Sown from the tin. Its 10 specks are taking hold.")
  for _ in 0..8 {
    expect bristles_with(tab, "cluster") == notes
    wait(4320ms - beat_length)
    expect not is_harvesting(tab)
    wait(beat_length)
  }

  expect tab.is_visible("Harvest. The crab combs in 10 notes, and misses a few specks.")
  expect bristles_with(tab, "ripe") == notes and marks(tab, 11, "line", attribute: "x2").is_empty()
  wait(beat_length * 22)
  specks = bristles_with(tab, "cluster")
  expect specks.map(it => it.side.name) == ["low", "low", "high", "high", "high"]
  expect specks.all(it => notes.has(it)) and marks(tab, 11, ".missed") == specks
  expect marks(tab, 12, "line", attribute: "x1") == specks
  expect tab.is_visible("No. 12 · Trailing Lullaby") and newest_row(tab) == "No. 12, from No. 11"
  expect tab.is_visible("Kept No. 11") and tin_names(tab) == ["Dwarf Lullaby"]
}

test "a Sow during the comb waits for the following harvest, and another Sow replaces it" {
  set_time_limit(240s)
  tab = open_saved(grown_garden(4))
  tab.click("Keep No. 2")
  tab.click("Keep No. 4")
  wait_for_harvest(tab)
  tab.click("Sow Pale Murmur")
  expect status(tab) == ["Pale Murmur is waiting to be No. 7."]
  wait(10s)
  expect tab.is_visible("No. 6 · Trailing Shanty") and newest_row(tab) == "No. 6, from No. 5"
  tab.click("Sow Dwarf Lullaby")
  expect status(tab) == ["Dwarf Lullaby is waiting to be No. 7."]
  expect tab.name_of(css("[aria-pressed=true]")) == "Sow Dwarf Lullaby"
  wait_for_harvest(tab)
  wait(6s)
  expect tab.is_visible("No. 7 · Dwarf Lullaby") and newest_row(tab) == "No. 7, from the tin"
}

type Cancel = sow_again | throw_out | throw_out_elsewhere | reload | new_packet

test "a waiting tune can be canceled" {
  set_time_limit(240s)
  cancel = each(Cancel.all)
  tab = open_saved(grown_garden(5))
  tab.click("Keep No. 4")
  tab.click("Sow Dwarf Lullaby")
  match cancel {
    :sow_again => tab.click("Sow Dwarf Lullaby")
    :throw_out => throw_away(tab, "Dwarf Lullaby")
    :throw_out_elsewhere => {
      other = open_garden()
      throw_away(other, "Dwarf Lullaby")
      other.close()
    }
    :reload => {
      tab.reload()
      tab.set_frame_rate(1)
    }
    :new_packet => {
      tab.click("New packet")
      tab.click("Dig it up")
    }
  }

  expect tab.count(css(".waiting")) == 0
  wait_for_harvest(tab)
  expect newest_row(tab)
    == if cancel == :new_packet { "No. 2, from No. 1" } else { "No. 7, from No. 6" }
}

test "a reload starts a sown verse again, and its harvest is saved as sown" {
  set_time_limit(240s)
  notes = bristles_of(dwarf_lullaby())
  tab = open_saved(grown_garden(5))
  fill_tin(tab, [dwarf_lullaby()])
  tab.click("Sow Dwarf Lullaby")
  wait_for_harvest(tab)
  wait(each(0s, 23s))
  tab.reload()
  tab.set_frame_rate(1)
  expect tab.is_visible("No. 7 · Dwarf Lullaby") and tab.count(role(:alert)) == 0
  expect bristles_with(tab, "cluster") == notes and tab.count(css(".cluster circle")) == 10

  throw_away(tab, "Dwarf Lullaby")
  wait_for_harvest(tab)
  tab.reload()
  expect tab.texts(css("ol .variety small"))[6..] == ["No. 7, from the tin", "No. 8, from No. 7"]
  expect tab.is_visible("No. 8 · Trailing Lullaby") and tab.count(role(:alert)) == 0
  tab.click("Hear No. 7 again")
  expect tab.is_visible("No. 7 · Dwarf Lullaby") and bristles_with(tab, "ripe") == notes
}

test "tabs that harvest the same sown verse, and then go different ways, know which is saved" {
  set_time_limit(240s)
  var grown = grown_garden(1)
  grown.sow(dwarf_lullaby())
  while not grown.verse.is_sown() { grown.advance(0, 0) }
  ahead = open_saved(grown)
  wait(2s)
  behind = open_garden()
  behind.click("Keep No. 1")
  behind.click("Sow Early Murmur")
  wait_for_harvest(behind)
  expect behind.is_visible("Keep this one") and not ahead.is_visible("Keep this one")
  behind.click("Keep this one")
  behind.click("Replace it")
  expect ahead.is_visible("Keep this one")
  ahead.reload()
  expect ahead.is_visible("No. 4 · Early Murmur") and newest_row(ahead) == "No. 4, from the tin"
}

test "Throw out asks first, and leaves the keyboard in the tin" {
  tab = open_garden()

  // This takes a layout, so the test runs in Chromium, where the focus is the real one.
  expect not tab.overflows_horizontally(css("html"))
  fill_tin(tab, grown_tunes(3))
  tab.press_in("Throw out Pale Murmur", "enter")
  tab.press("escape")
  expect tin_names(tab).size == 3 and tab.is_focused("Throw out Pale Murmur")
  tab.press("enter")
  tab.press_in("Throw it out", "enter")
  expect tin_names(tab) == ["Early Murmur", "Pale Lullaby"]
  expect tab.is_focused("Throw out Pale Lullaby")
  tab.press("enter")
  tab.press_in("Throw it out", "enter")
  expect tab.is_focused("Throw out Early Murmur")
  tab.press("enter")
  tab.press_in("Throw it out", "enter")
  expect tin_names(tab).is_empty() and tab.is_focused(css(".tin"))
}

test "throwing out one tune doesn't cancel another that's waiting" {
  tab = open_garden()
  fill_tin(tab, grown_tunes(2))
  tab.click("Sow Early Murmur")
  throw_away(tab, "Pale Murmur")
  expect status(tab) == ["Early Murmur is waiting to be No. 2."]
}

test "a tune that's thrown out while it plays is played to its end" {
  set_time_limit(120s)
  tab = open_saved(grown_garden(14))
  tab.click("Keep No. 13")
  tab.click("Hear Woolly Nocturne")
  wait(2s)
  throw_away(tab, "Woolly Nocturne")
  wait(6s)
  expect tin_names(tab).is_empty() and tab.texts(css(".ribbon")) == ["Woolly Nocturne"]
  expect tab.texts(css(".progress")) == ["Played from the tin, while No. 15 waits."]
  wait(1s)
  expect tab.texts(css(".ribbon")) == ["No. 15 · Golden Reel"]
}
