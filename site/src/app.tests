import test_tabs { css, open_tab, wait }

with test_tabs

test "a new garden has 26 bristles and five seeds, which ripen and then spread" {
  tab = open_tab("/")
  tab.set_frame_rate(2)
  expect tab.count(css(".tuft")) == 26
  expect (tab.count(css(".low .cluster")), tab.count(css(".high .cluster"))) == (2, 3)
  expect tab.count(css(".cluster circle")) == 5 * 4 and tab.count(css(".cluster.ripe")) == 0
  wait(14s)
  expect tab.count(css(".cluster")) == 9 and tab.count(css(".cluster.ripe")) == 5
}

test "a paused crab keeps still, and goes on from where it was" {
  tab = open_tab("/")
  tab.set_frame_rate(4)
  wait(2s)
  tab.click("Pause")
  stopped_at = tab.attribute(css(".crab-body"), "transform")
  wait(1m)
  expect tab.attribute(css(".crab-body"), "transform") == stopped_at
  tab.click("Resume")
  wait(1s)
  expect tab.attribute(css(".crab-body"), "transform") != stopped_at
  expect tab.count(css(".cluster")) == 5
}
