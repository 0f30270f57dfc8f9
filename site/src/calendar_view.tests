import test_tabs { css, role, wait }
import ./helpers {
  FakeSpeaker, bristles_with, comes_true, grown_garden, marks, open_garden, open_saved,
  wait_for_harvest,
}
import ./speaker { Speaker }

with test_tabs, Speaker = FakeSpeaker {}

test "the calendar shows what grew on the arms, and traces the next verse to what was missed" {
  set_time_limit(120s)
  tab = open_garden()
  expect tab.count(css(".month")) == 12 and tab.count(css("li line")) == 0
  expect tab.is_disabled("Earlier year") and tab.is_disabled("Later year")
  wait(30s)
  crop = bristles_with(tab, "cluster")
  expect crop.size == 9 and marks(tab, 1, ".growing") == crop

  wait(12s)
  specks = bristles_with(tab, "cluster")
  expect specks.size == 5 and marks(tab, 1, ".missed") == specks
  expect marks(tab, 1, ".eaten") == crop.filter(it => not specks.has(it))
  expect tab.texts(css(".variety b")) == ["Early Murmur", "Pale Murmur"]
  expect tab.texts(css(".variety small")) == ["No. 1, from the packet", "No. 2, from No. 1"]
  expect tab.texts(css("li[aria-current=true] .month")) == ["Apr"]

  wait(14s)
  expect marks(tab, 1, ".missed") == specks and marks(tab, 2, "line", attribute: "x1") == specks
  grown = bristles_with(tab, "cluster")
  expect grown.size == 9 and marks(tab, 2, "line", attribute: "x2") == grown
}

test "a year's page begins with its parent, and the pages turn as far as the record goes" {
  tab = open_saved(grown_garden(25))
  expect tab.texts(css(".year")) == ["Year 3"] and tab.is_disabled("Later year")
  expect tab.texts(css(".variety small"))
    == ["No. 24, from No. 23", "No. 25, from No. 24", "No. 26, from No. 25"]
  expect tab.texts(css(".month"))[..3] == ["Feb last year", "Mar", "Apr"]
  expect tab.texts(css(".month"))[12] == "Feb"
  tab.click("Earlier year")
  tab.click("Earlier year")
  expect tab.is_disabled("Earlier year") and tab.count(css("li .missed")) == 12 * 5
  expect tab.count(css(".month em")) == 0
  tab.click("Later year")
  expect tab.texts(css(".year")) == ["Year 2"] and tab.count(css(".variety")) == 13
}

test "a ▷ that was reached by the Tab key keeps the calendar on its year" {
  set_time_limit(240s)
  tab = open_saved(grown_garden(11))
  tab.focus("Pause")
  for _ in 1..=11 { tab.press("tab") }
  expect tab.is_focused(role(:button, "Hear No. 5 again"))
  wait_for_harvest(tab, step: 2s)
  expect tab.texts(css(".year")) == ["Year 1"]
  tab.press("enter")
  expect comes_true(() => tab.is_visible("No. 5 · Dwarf Shanty"))
  tab.focus("Pause")
  expect tab.texts(css(".year")) == ["Year 1"]
  tab.click("Later year")
  expect tab.texts(css(".year")) == ["Year 2"] and tab.is_visible("No. 13, from No. 12")
  for _ in 13..=24 { wait_for_harvest(tab, step: 2s) }
  expect tab.texts(css(".year")) == ["Year 3"] and tab.is_visible("No. 25, from No. 24")
}

type Step = click | tap | press(key: Text) | focus_elsewhere

test "the year waits just for a ▷ that the keyboard is on, however the focus got there" {
  set_time_limit(120s)
  (steps, is_held): (List<Step>, Bool) = each(
    ([], false),
    ([:click], false),
    ([:tap], false),
    ([:click, :press("down")], false),
    ([:click, :press("tab")], true),
    ([:tap, :press("shift+tab")], true),
    ([:click, :press("enter")], true),
    ([:click, :press("tab"), :press("space")], true),
    ([:click, :press("tab"), :click], false),
    ([:click, :press("tab"), :focus_elsewhere], false),
  )
  tab = open_saved(grown_garden(23))
  button = css("li:nth-child(5) .encore")
  for step in steps {
    match step {
      :click => tab.click(button)
      :tap => tab.tap(button)
      :press(key) => tab.press(key)
      :focus_elsewhere => tab.focus("Tuning")
    }
  }

  focused = tab.texts(css("li:has(:focus) small"))
  wait_for_harvest(tab, step: 2s)
  expect tab.texts(css(".year")) == [if is_held { "Year 2" } else { "Year 3" }]
  if is_held {
    expect focused.size == 1 and tab.texts(css("li:has(:focus) small")) == focused
  }
}

test "turning to the first year or the last keeps the focus, and goes no further" {
  tab = open_saved(grown_garden(14))
  for (button, year) in [("Earlier year", "Year 1"), ("Later year", "Year 2")] {
    tab.press_in(button, "enter")
    tab.press("enter")
    expect tab.is_focused(button) and tab.is_disabled(button) and tab.texts(css(".year")) == [year]
  }
}

test "a calendar that was turned back follows a new packet into its second year" {
  set_time_limit(240s)
  tab = open_saved(grown_garden(14))
  tab.click("Earlier year")
  expect tab.texts(css(".year")) == ["Year 1"]
  tab.click("New packet")
  tab.click("Dig it up")
  for _ in 1..=12 { wait_for_harvest(tab, step: 2s) }
  wait(6s)
  expect tab.texts(css(".ribbon")) == ["No. 13 · Woolly Nocturne"]
  expect tab.texts(css(".year")) == ["Year 2"] and tab.is_visible("No. 13, from No. 12")
}

test "a Keep that the keyboard is on holds the year too" {
  set_time_limit(120s)
  tab = open_saved(grown_garden(11))
  tab.press_in("Keep No. 5", "enter")
  wait_for_harvest(tab, step: 2s)
  expect tab.texts(css(".year")) == ["Year 1"] and tab.is_focused("Kept No. 5")
}

test "the legend shows each kind of dot from each arm" {
  tab = open_garden()
  for (kind, words) in [
    ("eaten", "eaten"), ("missed", "left a speck"), ("growing", "growing now"),
  ] {
    expect tab.texts(css(".legend span:has(circle.low.{kind}):has(circle.high.{kind})")) == [words]
  }
}

test "on a phone, empty months are at most half as tall, and a new one's lines meet its parent" {
  set_time_limit(120s)
  (width, height) = each((390, 800), (800, 390))
  tab = open_garden()
  tab.resize(width, height)
  tab.visit("/#tune=agb-cgkdefh-Midnight-Hornpipe")
  tab.set_frame_rate(1)
  rows = tab.bounding_boxes(css("ol > li"))
  expect rows.size == 12 and rows[1..].all(it => it.height <= rows[0].height / 2.0)
  expect tab.texts(css(".blank .month")).join(" ") == "Apr May Jun Jul Aug Sep Oct Nov Dec Jan Feb"
  expect not tab.overflows_horizontally(css(".month"))
  expect tab.bounding_boxes(css(".month")).all(it => it.height >= 16.0)

  wait_for_harvest(tab, step: 2s)
  grown = tab.bounding_boxes(css("ol > li"))
  expect grown[..3].map(it => it.height) == [rows[0].height, rows[0].height, rows[2].height]
  specks = tab.bounding_boxes(css("ol > li:nth-child(1) .missed"))
  lines = tab.bounding_boxes(css("ol > li:nth-child(2) line"))
  expect lines.size == 5
  for line in lines {
    expect specks.any(it => {
      (it.x + it.width / 2.0).is_near(line.x, 1.5) and (it.y + it.height / 2.0).is_near(line.y, 1.5)
    })
  }
}
