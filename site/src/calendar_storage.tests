import test_tabs { css, role, wait }
import ./almanac
import ./helpers {
  FakeSpeaker, bristles_with, grown_garden, notices, open_garden, open_saved, tin_names,
  wait_for_harvest,
}
import ./speaker { Speaker }

with test_tabs, Speaker = FakeSpeaker {}

const damage_notice = "The saved calendar couldn't be read, so a new packet was sown."

// The build before the tin wrote this.
const before_the_tin: Str = embed "before_the_tin.json"

test "after a reload, the garden grows on from its last harvest" {
  tab = open_garden()
  wait(42s)
  specks = bristles_with(tab, "cluster")
  tab.reload()
  expect tab.is_visible("No. 2 · Pale Murmur") and bristles_with(tab, "cluster") == specks
}

test "a save that no garden could have left is set aside for a new packet" {
  set_time_limit(120s)
  three = grown_garden(3).harvests
  one = json.encode(Saved { harvests: [three[0]] })
  damaged = each(
    "kelp",
    json.encode(Saved { harvests: [three[0], three[2]] }),
    json.encode(Saved { harvests: [three[1], three[0]] }),
    json.encode(Saved { harvests: [three[0], three[0]] }),
    json.encode(Saved { harvests: [three[0], three[0].next()] }),
    json.encode(Saved { harvests: [three[0]] + grown_garden(121).harvests }),
    one.replace("harvests", "harves7s"),
    one.replace(
      `{"harvests"`,
      `{"sown":{"name":{"habit":0,"kind":0},"low":[],"high":[]},"harvests"`,
    ),
    one.replace(`"seed_count":3`, `"seed_count":9`),
    one.replace(`"number":1`, `"number":9223372036854775807`),
  )
  tab = open_garden()
  tab.store(:local, "garden", damaged)
  tab.reload()
  expect tab.is_visible("No. 1 · Early Murmur") and tab.count(css(".cluster")) == 5
  expect notices(tab) == [damage_notice]

  // The first harvest takes its place.
  wait(36s)
  expect tab.stored(:local, "garden.unread") == damaged
  tab.reload()
  expect tab.is_visible("No. 2 · Pale Murmur")
}

test "a damaged save is announced, and that stays until it's dismissed" {
  set_time_limit(120s)
  tab = open_garden()
  expect notices(tab).is_empty()
  tab.store(:local, "garden", "kelp")
  tab.reload()
  expect tab.is_visible("No. 1 · Early Murmur") and notices(tab) == [damage_notice]
  wait_for_harvest(tab)
  expect tab.is_visible("Hear No. 1 again")
  expect notices(tab) == [damage_notice] and tab.stored(:local, "garden.unread") == "kelp"
  tab.click("Dismiss")
  expect notices(tab).is_empty()
  tab.reload()
  expect tab.is_visible("No. 2 · Pale Murmur") and notices(tab).is_empty()
  tab.click("New packet")
  tab.click("Dig it up")
  tab.reload()
  expect tab.is_visible("No. 1 · Early Murmur") and notices(tab).is_empty()
}

test "an empty calendar brings no notice" {
  tab = open_garden()
  tab.store(:local, "garden", each(`{"harvests":[]}`, `{ "harvests": [] }`, `{}`))
  tab.reload()
  expect tab.is_visible("No. 1 · Early Murmur") and notices(tab).is_empty()
}

test "wherever a save is damaged, the page either grows on from it or says that it couldn't" {
  set_time_limit(480s)
  whole = json.encode(Saved { harvests: grown_garden(1).harvests })
  tab = open_garden()
  for at in 0..whole.size by 9 {
    for damaged in ["{whole[..at]}", "{whole[..at]}7{whole[at + 1..]}"] {
      tab.store(:local, "garden", damaged)
      tab.reload()
      is_resumed = tab.count(css(".encore")) == 1
      expect notices(tab).has(damage_notice) != is_resumed
    }
  }
}

test "a new packet is opened only once that's confirmed" {
  tab = open_saved(grown_garden(14))
  tab.click("New packet")
  tab.click("Keep growing")
  expect tab.is_visible("No. 15, from No. 14")
  tab.click("New packet")
  tab.click("Dig it up")
  expect tab.texts(css(".variety small")) == ["No. 1, from the packet"]
  tab.reload()
  expect tab.texts(css(".variety small")) == ["No. 1, from the packet"]
}

test "two tabs each keep to their own line, and what's saved is one of those lines whole" {
  set_time_limit(120s)
  first = open_garden()
  wait(3s)
  second = open_saved(grown_garden(2))
  wait(55s)
  expect first.count(css(".variety")) == 2 and second.count(css(".variety")) == 4
  first.reload()
  expect first.count(css(".variety")) == 4
}

test "a tab that was left behind doesn't erase an hour's calendar" {
  set_time_limit(120s)
  left_behind = open_garden()
  left_behind.click("Pause")
  open_saved(grown_garden(90)).close()
  left_behind.click("Resume")
  wait(36s)
  expect open_garden().texts(css(".ribbon")) == ["No. 91 · {almanac.variety(91).text()}"]
}

test "a garden that was dug up isn't brought back by another tab" {
  set_time_limit(120s)
  _ = open_saved(grown_garden(14))
  digger = open_garden()
  digger.click("New packet")
  digger.click("Dig it up")
  digger.close()
  wait(45s)
  expect open_garden().texts(css(".ribbon")) == ["No. 1 · Early Murmur"]
}

test "of two tabs that grow at once, the one that isn't being saved says so" {
  set_time_limit(120s)
  harvest_count = each(0, 3, 120)
  ahead = open_saved(grown_garden(harvest_count))
  wait(20s)
  behind = open_garden()
  expect behind.count(role(:alert)) == 0
  newest = "Hear No. {harvest_count + 1} again"
  wait_for_harvest(ahead)
  expect ahead.is_visible(newest)
  kept = ahead.stored(:local, "garden")
  wait_for_harvest(behind)
  expect behind.is_visible(newest) and behind.stored(:local, "garden") == kept
  expect ahead.count(role(:alert)) == 0 and behind.has_text(role(:alert), "isn’t being kept")
  behind.reload()
  expect behind.is_visible(newest) and behind.count(role(:alert)) == 0
}

test "a tab that isn't being saved can take over, once that's confirmed" {
  set_time_limit(120s)
  mine = open_saved(grown_garden(3))
  other = open_saved(grown_garden(14))
  other.click("Pause")
  theirs = other.stored(:local, "garden")
  mine.click("Keep this one")
  mine.click("Leave it")
  expect mine.stored(:local, "garden") == theirs
  mine.click("Keep this one")
  mine.click("Replace it")
  wait(45s)
  expect not mine.is_visible("Keep this one") and other.is_visible("Keep this one")
  other.reload()
  expect other.texts(css(".ribbon")) == ["No. 5 · Dwarf Shanty"]
}

test "harvests that found no room are saved once there is some" {
  set_time_limit(120s)
  tab = open_saved(grown_garden(3))
  tab.set_storage_full(true)
  wait_for_harvest(tab)
  expect tab.is_visible("No. 5, from No. 4")
  expect tab.has_text(css("body"), "couldn't be saved") and tab.count(css(".supplanted")) == 0
  tab.set_storage_full(false)
  wait_for_harvest(tab)
  expect tab.is_visible("No. 6, from No. 5")
  tab.reload()
  expect tab.count(css(".variety")) == 6
}

test "the garden goes on when there's no room to save it" {
  tab = open_garden()
  tab.set_storage_full(true)
  wait(42s)
  expect tab.is_visible("No. 2 · Pale Murmur")
}

test "a calendar that was saved before there was a tin opens, and any of it can be kept" {
  tab = open_garden()
  tab.store(:local, "garden", before_the_tin)
  tab.reload()
  expect tab.is_visible("No. 15 · Golden Reel") and notices(tab).is_empty()
  expect tin_names(tab).is_empty()
  for number in 13..=14 { tab.click("Keep No. {number}") }
  tab.click("Earlier year")
  for number in 1..=12 { tab.click("Keep No. {number}") }
  expect tin_names(tab).size == 14
}
