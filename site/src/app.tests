import test_tabs { becomes_true, css, wait }
import ./helpers { bristles_with, comes_true, crab_drawn, grown_garden, open_garden, open_saved }

with test_tabs

test "a new garden has 26 bristles and five seeds, which ripen and then spread" {
  tab = open_garden()
  expect tab.count(css(".tuft")) == 26
  expect (tab.count(css(".low .cluster")), tab.count(css(".high .cluster"))) == (2, 3)
  expect tab.count(css(".cluster circle")) == 5 * 4 and tab.count(css(".cluster.ripe")) == 0
  wait(14s)
  expect tab.count(css(".cluster")) == 9 and tab.count(css(".cluster.ripe")) == 5
}

test "a paused crab keeps still, and goes on from where it was" {
  tab = open_garden(frame_rate: 4)
  wait(2s)
  tab.click("Pause")
  wait(270ms)
  stopped_at = crab_drawn(tab)
  wait(1m)
  expect crab_drawn(tab) == stopped_at
  tab.click("Resume")
  wait(1s)
  expect crab_drawn(tab) != stopped_at
  expect tab.count(css(".cluster")) == 5
}

test "the crab combs the crop into its mouth, and leaves five specks where notes were" {
  set_time_limit(120s)
  tab = open_garden()
  expect comes_true(() => tab.has_text(css(".progress"), "Harvest"))
  crop = bristles_with(tab, "ripe")
  expect crop.size == 9
  expect comes_true(() => tab.count(css(".comb")) > 0)
  expect becomes_true(3s, () => tab.count(css(".mouthful")) > 0)
  wait(4s)
  left = bristles_with(tab, "cluster")
  expect left.size == 5 and left.all(it => crop.has(it))
  expect tab.count(css(".comb, .mouthful, .ripe")) == 0
}

test "the packet fits the window's width, and Listen needs no scrolling" {
  set_time_limit(120s)
  tab = open_saved(grown_garden(14))
  for (width, height) in [(320, 640), (375, 740), (1024, 768), (1366, 650), (1920, 1080)] {
    tab.resize(width, height)
    expect not tab.overflows_horizontally(css("html"))
    listen = tab.bounding_box("Listen")
    expect listen.y + listen.height <= F64(height)
  }
}

test "no run of random clicks breaks the page" {
  set_time_limit(120s)
  open_saved(grown_garden(14)).run_random_steps(40)
}
