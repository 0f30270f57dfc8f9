import test_tabs { BrowserTab, css, role, wait }
import ./helpers {
  FakeSpeaker, comes_true, crab_drawn, fill_tin, grown_garden, grown_tunes, open_garden, open_saved,
  slid_to, tin_names, tones_played,
}
import ./speaker { Speaker }

with test_tabs, Speaker = FakeSpeaker {}

fn shows(tab: BrowserTab, setting: Int) -> Bool {
  tab.value("Volume") == "{setting}" and tab.texts(css(".volume p")) == ["Volume {setting}"]
}

fn switched_on_at() -> List<Int> { Speaker.switch_on.calls.map(call => Int(call.args.setting)) }

test "a first visit is at 100, and is silent until Listen" {
  tab = open_garden()
  wait(2s)
  expect shows(tab, 100) and tab.stored(:local, "volume") is none
  expect switched_on_at().is_empty() and slid_to().is_empty() and tones_played().is_empty()
  tab.click("Listen")
  expect switched_on_at() == [100]
}

test "at 0 the label says Silent, and the crab sways on and combs the verse" {
  set_time_limit(120s)
  tab = open_garden()
  tab.click("Listen")
  tab.type("Volume", "0")
  expect tab.texts(css(".volume p")) == ["Volume Silent"] and slid_to().last() == 0
  expect tab.attribute("Volume", "aria-valuetext") == "Silent"
  expect comes_true(() => tab.count(css(".comb")) > 0)
  expect tab.is_visible("Mute") and tab.is_visible("Pause")
  tab.type("Volume", "50")
  expect shows(tab, 50) and slid_to().last() == 50
}

test "the slider presses nothing, and Listen and ▷ sound at its level without moving it" {
  tab = open_saved(grown_garden(1))
  tab.click("Pause")
  wait(1s)
  stopped_at = crab_drawn(tab)
  tab.type("Volume", "30")
  wait(1s)
  expect tab.is_visible("Listen") and tab.is_visible("Resume") and crab_drawn(tab) == stopped_at
  expect switched_on_at().is_empty() and slid_to().is_empty() and tones_played().is_empty()

  tab.click("Hear No. 1 again")
  expect switched_on_at() == [30] and shows(tab, 30)
  tab.click("Mute")
  tab.type("Volume", "100")
  wait(1s)
  expect tab.is_visible("Listen") and slid_to().is_empty()
  tab.click("Listen")
  expect switched_on_at() == [30, 100] and shows(tab, 100)
}

test "the arrow keys move the volume alone, and it outlasts a reload and a new packet" {
  tab = open_garden()
  tab.focus("Volume")
  for _ in 0..12 { tab.press("left") }
  expect shows(tab, 40) and tab.is_focused("Volume") and tab.value("Current") == "0"
  tab.reload()
  tab.click("New packet")
  tab.click("Dig it up")
  expect shows(tab, 40)
  tab.click("Listen")
  expect switched_on_at() == [40]
}

test "every tab follows the slider, and one that's muted stays so" {
  first = open_garden()
  first.type("Volume", "40")
  first.click("Listen")
  second = open_garden()
  expect shows(second, 40)
  second.type("Volume", "60")
  expect shows(first, 60) and slid_to().last() == 60

  first.click("Mute")
  second.type("Volume", "80")
  expect shows(first, 80) and slid_to().last() == 60
  expect first.is_visible("Listen") and second.is_visible("Listen")
}

test "a volume that's missing or can't be read is 100, and the other saves are as they were" {
  set_time_limit(120s)
  saved: Str? = each(none, "250", "kelp", `"kelp"`, "-5", "37", "52.5", "null", "")
  tab = open_saved(grown_garden(3))
  fill_tin(tab, grown_tunes(2))
  tab.store(:local, "instrument", `{"tuning":"meadow","voice":"wood"}`)
  tab.store(:local, "volume", saved)
  tab.reload()
  expect shows(tab, 100) and tab.count(role(:alert)) == 0
  expect tab.is_visible("No. 4 · Dwarf Lullaby") and tab.value("Voice") == "wood"
  expect tin_names(tab) == ["Early Murmur", "Pale Murmur"]
  tab.type("Volume", "55")
  tab.reload()
  expect shows(tab, 55) and tab.count(role(:alert)) == 0 and tab.value("Voice") == "wood"
}

test "a tuning and voice that can't be read are Meadow and Hum, and the volume is as it was" {
  tab = open_saved(grown_garden(14))
  tab.store(:local, "instrument", "kelp")
  tab.store(:local, "volume", "40")
  tab.reload()
  expect (tab.value("Tuning"), tab.value("Voice")) == ("meadow", "hum") and shows(tab, 40)
  expect tab.is_visible("No. 15 · Golden Reel") and tab.count(role(:alert)) == 0
}

test "with full storage, the slider still softens the sound" {
  tab = open_garden()
  tab.click("Listen")
  tab.set_storage_full(true)
  tab.type("Volume", "20")
  expect shows(tab, 20) and slid_to().last() == 20
}

test "the crab and all the controls are in view and apart, and a finger fits the volume" {
  set_time_limit(120s)
  tab = open_garden()
  for (width, height) in [(1366, 800), (1280, 620), (390, 800)] {
    tab.resize(width, height)
    expect not tab.overflows_horizontally(css("html, .controls, .volume p"))
    boxes = tab.bounding_boxes(css(".plate, .progress, .controls :is(button, p, input)"))
    expect boxes.size == 8
    for i, box in boxes {
      expect box.y >= 0.0 and box.y + box.height <= F64(height)
      expect not boxes[..i].any(other => box.overlaps(other))
    }

    slider = tab.bounding_box("Volume")
    expect slider.height >= 40.0
    tab.type("Volume", "0")
    expect tab.bounding_box("Volume") == slider
    tab.type("Volume", "100")
  }
}
