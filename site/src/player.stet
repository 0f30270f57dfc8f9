// The garden that this tab is growing, and what can be done to it. clock.stet moves it on.
import ./calendar_rules { Saved }
import ./calendar_storage
import ./current { Current }
import ./garden { Garden }
import ./stage { Request, Stage }
import ./tin_storage
import ./tune_rules { Tune }
import ./verse { Verse }

var playing = Stage(calendar_storage.calendar.resume() else Garden(luck()))

pub live motion = @playing.motion()
pub live verse = @playing.garden.verse
pub live heard = @playing.heard()
pub live harvests = @playing.garden.harvests
pub live waiting = @playing.garden.waiting
pub live requested = @playing.requested()

// The request that's being heard, since one waits for a harvest to end.
pub live encore = if @motion is :swaying(_) { @requested } else { none }

// The number of the verse that's being heard, unless it's a tune from outside the calendar.
pub live heard_number: Int? = if @encore is none | some(:harvest(_)) { @heard.number } else { none }

live to_save = Saved.of(@playing.garden)

// Whether another tab has saved a different calendar, so that this garden's harvests aren't kept.
pub live is_supplanted = calendar_storage.calendar != @to_save

pub fn find_verse(number: Int) -> Verse? {
  if number == @verse.number { @verse } else { @harvests.first_where(it => it.number == number) }
}

fn luck() -> Size { Random.below(1_000_000_000) }

pub fn advance(current: Current) { @playing.advance(current, luck()) }

pub fn save_any_new_harvest() {
  if @motion == :combing(0) { calendar_storage.add_harvest(@to_save) }
}

pub fn request_encore(wanted: Request) { @playing.request(wanted) }

pub fn end_encore() { @playing.end_encore() }

pub fn sow_afresh() {
  @playing = Stage(Garden(luck()))
  calendar_storage.replace_harvests(Saved {})
}

pub fn keep_this_garden() { calendar_storage.replace_harvests(@to_save) }

pub fn toggle_sowing(wanted: Tune) {
  @playing.sow(if @waiting == wanted { none } else { copy wanted })
}

// It may have been thrown out in another tab.
task cancel_what_is_thrown_out {
  run while @waiting is some(next) and not tin_storage.contents.tunes.has(next)

  @playing.sow(none)
}
