import test_tabs { css, role }
import ./helpers {
  FakeSpeaker, fill_tin, grown_garden, grown_tunes, notes_of, notices, open_garden, open_saved,
  throw_away, tin_dots, tin_names, tin_text,
}
import ./speaker { Speaker }

with test_tabs, Speaker = FakeSpeaker {}

const damage_notice = "The saved tin couldn't be read, so it starts empty."
const full_notice = "The tin is full. Throw a tune out to make room."
const unsaved_notice = "The tin couldn't be saved, so that tune wasn't kept."

// site/test/lasting_tin.mjs goes on to wait for 130 harvests.
test "kept tunes outlast a reload and a new packet" {
  grown = grown_garden(4)
  tab = open_saved(grown)
  tab.click("Keep No. 2")
  tab.click("Keep No. 4")
  expect tin_names(tab) == ["Dwarf Lullaby", "Pale Murmur"]
  expect tab.texts(css(".keep")) == ["Keep", "Kept", "Keep", "Kept"]
  tab.reload()
  tab.click("New packet")
  tab.click("Dig it up")
  tab.reload()
  expect tin_names(tab) == ["Dwarf Lullaby", "Pale Murmur"]
  expect [tin_dots(tab, 1), tin_dots(tab, 2)]
    == [notes_of(grown.harvests[3]), notes_of(grown.harvests[1])]
}

test "Keep keeps its focus, and pressing it again changes nothing" {
  tab = open_saved(grown_garden(2))
  tab.press_in("Keep No. 1", "enter")
  tab.press_in("Keep No. 2", "enter")
  expect tab.is_focused("Kept No. 2")
  tab.press_in("Kept No. 1", "enter")
  expect tin_names(tab) == ["Pale Murmur", "Early Murmur"]
}

test "a row shows as kept if the tin has its bristles under another name" {
  tab = open_saved(grown_garden(2))
  second = grown_tunes(2)[1]
  (low, high) = (second.low.map(it => Int(it)), second.high.map(it => Int(it)))
  fill_tin(tab, [helpers.tune_on(low, high, habit: 18)])
  expect tab.texts(css(".keep")) == ["Keep", "Kept"] and tin_names(tab) == ["Wild Murmur"]
}

test "a Keep that finds no room says so, and isn't saved later" {
  tab = open_saved(grown_garden(3))
  tab.click("Keep No. 1")
  tab.set_storage_full(true)
  tab.click("Keep No. 2")
  expect tab.is_visible(unsaved_notice) and tab.texts(css(".keep")) == ["Kept", "Keep", "Keep"]
  tab.set_storage_full(false)
  tab.click("Keep No. 3")
  tab.reload()
  expect tin_names(tab) == ["Pale Lullaby", "Early Murmur"]
}

test "a Keep loses no tune that its tab hadn't heard of" {
  tab = open_saved(grown_garden(3))
  fill_tin(tab, grown_tunes(1), is_heard: false)
  tab.click("Keep No. 3")
  expect tin_names(tab) == ["Pale Lullaby", "Early Murmur"]
}

test "two tabs fill one tin, though one's calendar isn't being kept" {
  first = open_saved(grown_garden(27))
  second = open_saved(grown_garden(26))
  expect first.has_text(role(:alert), "isn’t being kept")
  fill_tin(second, grown_tunes(22))
  first.click("Keep No. 24")
  second.click("Keep No. 25")
  names = tin_names(first)
  expect names.size == 24 and names[..2] == ["Curled Canon", "Curled Vesper"]
  expect tin_names(second) == names

  before = second.stored(:unsent, "tin")
  second.click("Keep No. 26")
  expect second.is_visible(full_notice) and second.is_visible("Keep No. 26")
  expect second.stored(:unsent, "tin") == before

  first.click("Keep this one")
  first.click("Replace it")
  expect tin_names(first) == names and second.stored(:unsent, "tin") == before

  throw_away(first, "Pale Murmur")
  second.click("Keep No. 26")
  for tab in [first, second] {
    expect tin_names(tab) == ["Velvet Canon"] + names.filter(it => it != "Pale Murmur")
  }
}

test "a tune that's kept while another tab asks about throwing one out isn't lost" {
  asking = open_saved(grown_garden(2))
  asking.click("Keep No. 1")
  asking.click("Throw out Early Murmur")
  other = open_garden()
  other.click("Keep No. 2")
  asking.click("Throw it out")
  expect tin_names(asking) == ["Pale Murmur"] and tin_names(other) == ["Pale Murmur"]
}

test "a Throw out that can't be saved says so, and changes nothing" {
  tab = open_garden()
  fill_tin(tab, grown_tunes(1))
  tab.set_storage_full(true)
  throw_away(tab, "Early Murmur")
  expect tab.is_visible("The tin couldn't be saved, so that tune is still in it.")
  expect tin_names(tab) == ["Early Murmur"]
}

test "a damaged calendar leaves the tin alone" {
  tab = open_saved(grown_garden(14))
  tab.click("Keep No. 13")
  tab.store(:local, "garden", "kelp")
  tab.reload()
  expect notices(tab) == ["The saved calendar couldn't be read, so a new packet was sown."]
  expect tab.is_visible("No. 1 · Early Murmur") and tin_names(tab) == ["Woolly Nocturne"]
}

test "a damaged tin is announced and set aside, and leaves the calendar alone" {
  set_time_limit(120s)
  one = tin_text(grown_tunes(1))
  damaged = each(
    "kelp",
    "",
    "{one[..one.size - 1]}",
    one.replace("tunes", "tun7s"),
    one.replace(`"low":[`, `"low":[13,`),
    tin_text(grown_tunes(1) + grown_tunes(1)),
    tin_text(grown_tunes(25)),
  )
  tab = open_saved(grown_garden(14))
  calendar = tab.stored(:local, "garden")
  tab.store(:unsent, "tin", damaged)
  tab.reload()
  expect notices(tab) == [damage_notice] and tin_names(tab).is_empty()
  expect tab.is_visible("No. 15 · Golden Reel") and tab.stored(:local, "garden") == calendar

  // It isn't replaced until there's room for the copy.
  tab.set_storage_full(true)
  tab.click("Keep No. 13")
  expect tab.is_visible(unsaved_notice) and tab.stored(:unsent, "tin") == damaged
  tab.set_storage_full(false)
  tab.click("Keep No. 13")
  expect tab.stored(:unsent, "tin.unread") == damaged and notices(tab) == [damage_notice]
  tab.press_in(css(".notice button"), "enter")
  expect notices(tab).is_empty() and tab.is_focused(css(".back .frame"))
  tab.reload()
  expect notices(tab).is_empty() and tin_names(tab) == ["Woolly Nocturne"]
}

test "a tin that's damaged while the page is open is announced too" {
  tab = open_garden()
  expect notices(tab).is_empty() and tab.stored(:unsent, "tin") is none
  tab.store(:unsent, "tin", "kelp")
  expect notices(tab) == [damage_notice]
}

test "a tab that missed the tin's last change catches up when its Keep is refused" {
  tab = open_saved(grown_garden(26))
  fill_tin(tab, grown_tunes(24), is_heard: false)
  tab.click("Keep No. 26")
  expect tab.is_visible(full_notice) and tin_names(tab).size == 24
}

test "a damaged calendar and a damaged tin each have a notice, which is dismissed by itself" {
  calendar_notice = "The saved calendar couldn't be read, so a new packet was sown."
  tab = open_garden()
  tab.store(:local, "garden", "kelp")
  tab.store(:unsent, "tin", "kelp")
  tab.reload()
  expect notices(tab) == [calendar_notice, damage_notice]
  tab.click(css(".notice:nth-child(1) button"))
  expect notices(tab) == [damage_notice]

  tab.reload()
  expect notices(tab) == [calendar_notice, damage_notice]
  tab.click(css(".notice:nth-child(2) button"))
  expect notices(tab) == [calendar_notice]
}
