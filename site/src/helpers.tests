// What the page tests share.
import json
import random
import test_tabs { BrowserTab, css, open_tab, wait }
import ./bristles { Bristle }
import ./calendar_rules { Saved }
import ./dots
import ./garden { Garden }
import ./point { Point }
import ./speaker { Speaker }
import ./tone { Partial, Tone }
import ./tune_rules { Tune }
import ./verse { Verse }
import ./volume { Volume }

pub data FakeSpeaker { works: Bool = true }

pub FakeSpeaker is Speaker {
  fn switch_on(self, _setting: Volume) -> Bool { @works }
  fn switch_off(self) {}
  fn set_volume(self, _setting: Volume) {}
  fn keep_awake(self) -> Bool { @works }
  fn play(self, _tone: Tone, _seconds_from_now: F64) {}
  fn sleep(self, _time: Duration) -> Speaker.sleep { :not_running }
}

pub fn tones_played() -> List<Tone> { Speaker.play.calls.map(call => call.args.tone) }

// A bare bristle only ticks, which is over in less than a tenth of a second.
pub fn rings(sound: Partial) -> Bool { sound.decay > 0.1 }

pub fn bristles_rung() -> List<Bristle> {
  tones_played().filter(it => rings(it.partials[0])).map(it => it.bristle)
}

// Each setting that the speaker has been given while it was on.
pub fn slid_to() -> List<Int> { Speaker.set_volume.calls.map(call => Int(call.args.setting)) }

// A test runs every frame, so this asks for few of them.
pub fn open_garden(frame_rate: Int = 1) -> BrowserTab {
  tab = open_tab("/")
  tab.set_frame_rate(frame_rate)
  tab
}

// The CSS selector of a bristle in the picture.
pub fn tuft(bristle: Bristle) -> Text { ".tuft.{bristle.side.name}[data-place='{bristle.place}']" }

// The bristles in the picture that have something of this class on them.
pub fn bristles_with(tab: BrowserTab, class: Str) -> List<Bristle> {
  bristles.all.filter(it => tab.count(css("{tuft(it)} .{class}")) > 0)
}

// Where a part of the picture has been moved to.
pub fn position(tab: BrowserTab, selector: Str) -> Point {
  transform = tab.attribute(css(selector), "transform") else panic("it isn't placed")
  numbers =
    transform.cut(')').0.replace("translate(", "").words().list().filter_map(it => it.to_float())
  point.at(numbers[0], numbers[1])
}

// Where the crab is drawn, which changes in every frame while it sways.
pub fn crab_drawn(tab: BrowserTab) -> Text {
  tab.attribute(css(".crab-body"), "transform") else panic("it isn't placed")
}

// A garden that has just made this many harvests.
pub fn grown_garden(harvest_count: Int) -> Garden {
  var rng = random.new(5)
  var grown = Garden(5)
  while grown.verse.number <= harvest_count { grown.advance(0, rng.below(1_000_000)) }
  grown
}

pub fn open_saved(saved: Garden) -> BrowserTab {
  tab = open_garden()
  tab.store(:local, "garden", json.encode(Saved.of(saved)))
  tab.reload()
  tab.set_frame_rate(1)
  tab
}

// Waits up to a minute for this. It looks once a beat, which is much quicker than `becomes_true`.
pub fn comes_true(condition: fn() -> Bool, step: Duration = 270ms) -> Bool {
  for _ in 0..60_000 / step.ms() {
    if condition() { return true }
    wait(step)
  }

  false
}

pub fn is_harvesting(tab: BrowserTab) -> Bool { tab.has_text(css(".progress"), "Harvest") }

// Waits for the next comb to begin, and leaves the clock within a step of that. Longer steps are
// quicker, but have to be shorter than a harvest's six seconds.
pub fn wait_for_harvest(tab: BrowserTab, step: Duration = 270ms) {
  expect comes_true(() => not is_harvesting(tab), step: step)
  expect comes_true(() => is_harvesting(tab), step: step)
}

pub fn notices(tab: BrowserTab) -> List<Text> { tab.texts(css(".back [role=alert]")) }

// A tune as it would be read from the tin, if it can be.
pub fn read_tune(low: [Int], high: [Int], habit: Int = 0) -> Tune? {
  name = "\{\"habit\":{habit},\"kind\":0}"
  json.try_decode<Tune>(
    "\{\"name\":{name},\"low\":{json.encode(low)},\"high\":{json.encode(high)}}"
  )
}

pub fn tune_on(low: [Int], high: [Int], habit: Int = 0) -> Tune {
  read_tune(low, high, habit) else panic("no harvest is like that")
}

// The tunes of a garden's first harvests.
pub fn grown_tunes(count: Int) -> List<Tune> { grown_garden(count).harvests.map(it => Tune.of(it)) }

// How a tin that lists these tunes is saved, even if no tin could hold them.
pub fn tin_text(tunes: [Tune]) -> Text { "\{\"tunes\":{json.encode(tunes)}}" }

// Saves a tin that lists these tunes, as another tab would.
pub fn fill_tin(tab: BrowserTab, tunes: [Tune], is_heard: Bool = true) {
  tab.store(:unsent, "tin", tin_text(tunes), is_heard: is_heard)
}

pub fn tin_names(tab: BrowserTab) -> List<Text> { tab.texts(css(".tin .name")) }

// The bristles that the marks with this selector stand for, going by one of their attributes.
pub fn marked_at(tab: BrowserTab, selector: Str, attribute: Str = "cx") -> List<Bristle> {
  bristles.all.filter(it => {
    tab.count(css("{selector}[{attribute}='{dots.across(it.side, it.place)}%']")) > 0
  })
}

// The marks in a row of the calendar, counting from 1.
pub fn marks(tab: BrowserTab, row: Int, mark: Str, attribute: Str = "cx") -> List<Bristle> {
  marked_at(tab, "ol > li:nth-child({row}) {mark}", attribute)
}

// The dots in a row of the tin, counting from 1.
pub fn tin_dots(tab: BrowserTab, row: Int) -> List<Bristle> {
  marked_at(tab, ".tin li:nth-child({row}) .note")
}

pub fn notes_of(verse: Verse) -> List<Bristle> { bristles.all.filter(it => verse.ripeness(it) > 0) }

pub fn throw_away(tab: BrowserTab, name: Str) {
  tab.click("Throw out {name}")
  tab.click("Throw it out")
}
