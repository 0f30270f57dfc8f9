import test_tabs { css, role, wait }
import ./helpers { FakeSpeaker, comes_true, open_garden }
import ./speaker { Speaker }

test "nudges move the current a step at a time, and stop at its ends" with test_tabs {
  tab = open_garden()
  tab.click("Favor the high arm")
  expect tab.texts(css(".current p")) == ["Current Favors the high arm"]
  for _ in 0..5 { tab.click("Favor the low arm") }
  expect tab.value("Current") == "-2"
  tab.click("Favor the high arm")
  expect tab.texts(css(".current p")) == ["Current Favors the low arm"]
}

test "in the first verse, the favored arm grows more notes" with test_tabs {
  set_time_limit(120s)
  (current, low, high) = each(("-2", 5, 4), ("-1", 5, 4), ("1", 3, 6), ("2", 3, 6))
  tab = open_garden()
  tab.type("Current", current)
  wait(25s)
  expect (tab.count(css(".tuft.low .cluster")), tab.count(css(".tuft.high .cluster")))
    == (low, high)
  expect tab.name_of(css(".scene.moving"))
    == "A pale crab over a seep, with {low} notes on its low arm and {high} on its high arm"
  expect tab.name_of(css("li > svg")) == "{low} low notes and {high} high"
}

test "a click on the left of the picture widens the left stream" with test_tabs {
  tab = open_garden()
  tab.point_at(css(".plate"), 100.0, 200.0)
  tab.pointer_down()
  tab.pointer_up()
  wait(1s)
  (low, high) = (tab.bounding_box(css(".stream.low")), tab.bounding_box(css(".stream.high")))
  expect low.x < high.x and low.width > high.width + 10.0
}

test "the caption follows a verse from sowing to harvest and on to its child" with test_tabs {
  set_time_limit(120s)
  tab = open_garden()
  for caption in [
    "Freshly sown. Five seeds are taking hold.",
    "Specks have spread next door, and are ripening.",
    "In full song. The crab will finish the phrase, and dine.",
    "Harvest. The crab combs in 9 notes, and misses a few specks.",
  ] {
    expect comes_true(() => tab.is_visible(caption))
    expect tab.is_visible("No. 1 · Early Murmur")
  }

  wait(7s)
  expect tab.is_visible("Five specks of No. 1 are taking hold.")
  expect tab.is_visible("No. 2 · Pale Murmur")
}

test "a browser with no sound says so" with test_tabs, Speaker = FakeSpeaker { works: false } {
  tab = open_garden()
  tab.click("Listen")
  expect tab.has_text(role(:alert), "can’t make sound") and tab.is_visible("Listen")
}
