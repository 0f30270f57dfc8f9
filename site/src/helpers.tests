// What the page tests share.
import test_tabs { BrowserTab, css, open_tab }
import ./bristles { Bristle }
import ./speaker { Speaker }
import ./tone { Tone }

pub data FakeSpeaker { works: Bool = true }

pub FakeSpeaker is Speaker {
  fn switch_on(self) -> Bool { @works }
  fn switch_off(self) {}
  fn play(self, _tone: Tone, _seconds_from_now: F64) {}
}

pub fn tones_played() -> List<Tone> { Speaker.play.calls.map(call => call.args.tone) }

// A test runs every frame, so this asks for few of them.
pub fn open_garden(frame_rate: Int = 1) -> BrowserTab {
  tab = open_tab("/")
  tab.set_frame_rate(frame_rate)
  tab
}

// The bristles in the picture that have something of this class on them.
pub fn bristles_with(tab: BrowserTab, class: Str) -> List<Bristle> {
  bristles.all.filter(
    it => tab.count(css(".tuft.{it.side.name}[data-place='{it.place}'] .{class}")) > 0
  )
}
