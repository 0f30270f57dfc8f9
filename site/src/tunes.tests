import test_tabs { css, wait }
import ./helpers {
  FakeSpeaker, bristles_with, comes_true, grown_garden, notes_of, open_saved, tin_names,
  tones_played,
}
import ./rhythm { beat_length }
import ./speaker { Speaker }

with test_tabs, Speaker = FakeSpeaker {}

test "a kept tune's ▷ is an encore, though the growing verse has the same name and number" {
  set_time_limit(120s)
  grown = grown_garden(2)
  kept = notes_of(grown.harvests[1])
  tab = open_saved(grown)
  tab.click("Keep No. 2")
  tab.click("New packet")
  tab.click("Dig it up")
  expect comes_true(() => tab.is_visible("Five specks of No. 1 are taking hold."))
  specks = bristles_with(tab, "cluster")
  tab.click("Hear Pale Murmur")
  wait(beat_length * 32)
  expect tab.is_visible("Mute") and tab.texts(css(".ribbon")) == ["Pale Murmur"]
  expect tab.is_visible("Played from the tin, while No. 2 waits.")
  expect tab.name_of(css(".requested")) == "Stop Pale Murmur"
  expect bristles_with(tab, "cluster") == kept and tab.count(css("li[aria-current=true]")) == 0
  rung = tones_played().filter(it => it.partials[0].decay > 0.1).map(it => it.bristle)
  expect rung.size == 2 * kept.size and Set.of(rung) == Set.of(kept)

  wait(beat_length)
  expect bristles_with(tab, "cluster") == specks and tab.count(css(".requested")) == 0
  expect tab.texts(css(".ribbon")) == ["No. 2 · Pale Murmur"]
  expect comes_true(() => tab.is_visible("Keep No. 2"))
  tab.click("Keep No. 2")
  expect tin_names(tab) == ["Pale Murmur", "Pale Murmur"]
}

test "a tune's ▷ and its harvest's are told apart, and each can be stopped" {
  tab = open_saved(grown_garden(3))
  tab.click("Keep No. 2")
  tab.click("Hear No. 2 again")
  expect tab.name_of(css(".requested")) == "Stop No. 2"
  tab.press_in("Hear Pale Murmur", "enter")
  expect tab.name_of(css(".requested")) == "Stop Pale Murmur"
  tab.press("enter")
  expect tab.is_visible("No. 4 · Dwarf Lullaby") and tab.is_focused("Hear Pale Murmur")
}
