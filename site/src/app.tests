import test_tabs { BrowserTab, becomes_true, css, wait }
import ./helpers {
  bristles_with, comes_true, crab_drawn, fill_tin, grown_garden, grown_tunes, open_garden,
  open_saved, wait_for_harvest,
}
import ./point

with test_tabs

test "a new garden has 26 bristles and five seeds, which ripen and then spread" {
  tab = open_garden()
  expect tab.count(css(".tuft")) == 26
  expect (tab.count(css(".low .cluster")), tab.count(css(".high .cluster"))) == (2, 3)
  expect tab.count(css(".cluster circle")) == 5 * 4 and tab.count(css(".cluster.ripe")) == 0
  wait(14s)
  expect tab.count(css(".cluster")) == 9 and tab.count(css(".cluster.ripe")) == 5
}

test "a paused crab keeps still, and goes on from where it was" {
  tab = open_garden(frame_rate: 4)
  wait(2s)
  tab.click("Pause")
  wait(270ms)
  stopped_at = crab_drawn(tab)
  wait(1m)
  expect crab_drawn(tab) == stopped_at
  tab.click("Resume")
  wait(1s)
  expect crab_drawn(tab) != stopped_at
  expect tab.count(css(".cluster")) == 5
}

test "the crab combs the crop into its mouth, and leaves five specks where notes were" {
  set_time_limit(120s)
  tab = open_garden()
  wait_for_harvest(tab)
  crop = bristles_with(tab, "ripe")
  expect crop.size == 9
  expect comes_true(() => tab.count(css(".comb")) > 0)
  expect becomes_true(3s, () => tab.count(css(".mouthful")) > 0)
  wait(4s)
  left = bristles_with(tab, "cluster")
  expect left.size == 5 and left.all(it => crop.has(it))
  expect tab.count(css(".comb, .mouthful, .ripe")) == 0
}

test "the packet fits the window's width, and Listen needs no scrolling" {
  set_time_limit(120s)
  tab = open_saved(grown_garden(14))
  for (width, height) in [(320, 640), (375, 740), (1024, 768), (1366, 650), (1920, 1080)] {
    tab.resize(width, height)
    expect not tab.overflows_horizontally(css("html"))
    listen = tab.bounding_box("Listen")
    expect listen.y + listen.height <= F64(height)
  }
}

test "no run of random clicks breaks the page" {
  set_time_limit(120s)
  open_saved(grown_garden(14)).run_random_steps(40)
}

fn open_with_full_tin() -> BrowserTab {
  tab = open_saved(grown_garden(23))
  fill_tin(tab, grown_tunes(24))
  tab
}

test "no run of random clicks breaks a page with a full tin and an offer" {
  set_time_limit(120s)
  tab = open_with_full_tin()
  tab.visit("/#tune=agb-cgkdefh-Midnight-Hornpipe")
  tab.run_random_steps(40)
}

test "on a laptop, the crab stays in view beside any row of a full tin" {
  set_time_limit(120s)
  tab = open_with_full_tin()
  for (width, height) in [(1024, 768), (1366, 650), (1920, 1080)] {
    tab.resize(width, height)
    for name in ["Curled Vesper", "Early Murmur"] {
      tab.click("Share {name}")
      for target in [css(".plate"), css(".ribbon"), "Link to {name}"] {
        box = tab.bounding_box(target)
        expect box.y >= 0.0 and box.y + box.height <= F64(height)
      }

      tab.click("Share {name}")
    }
  }
}

test "on a phone, the dots stand apart and the buttons are 40 pixels each way" {
  set_time_limit(120s)
  tab = open_with_full_tin()
  tab.visit("/#tune=agb-cgkdefh-Midnight-Hornpipe")
  tab.click("Share Early Murmur")
  for (width, height, least_dot) in [(320, 640, 7.0), (375, 740, 9.0), (740, 360, 9.0)] {
    tab.resize(width, height)
    expect not tab.overflows_horizontally(css("html, ol, .tin li, .title, .variety"))
    for box in tab.bounding_boxes(css(":is(.back, .offer) button")) {
      expect box.width >= 40.0 and box.height >= 40.0
    }

    dots = tab.bounding_boxes(css("ol :is(.eaten, .missed)"))
    expect dots.size > 100
    for i, dot in dots {
      expect dot.width >= least_dot
      for other in dots[..i] {
        expect point.at(dot.x - other.x, dot.y - other.y).length() >= dot.width + 1.0
      }
    }
  }
}
