// Where the seed tin is saved in the browser. Every tab shares it, whichever garden that grows.
import json
import page
import storage
import ./tin_rules { Tin }
import ./tune_rules { Tune }

// This area outlasts a crash, which can take the last minute's saves from the usual one.
const area = page.StorageArea.unsent
const key = "tin"

// The slot only reads. If it saved, a change that found no room would show and be saved later.
live saved = storage.slot(key, Tin(), area: area)

pub live contents = @saved.value
pub live is_damaged = @saved.is_unreadable

// The tin that a crash would leave. It's none until the disk has given back what the last one took.
var on_disk: Tin? = none

// Storage doesn't say when it has put this area back, or copied it to the disk. But its calls to
// the disk take turns, so any later one ends after those, whatever it finds.
task wait_for_disk {
  restart on @contents

  _ = await Storage.get_file(key)
  @on_disk = @contents
}

pub fn is_kept(wanted: Tune) -> Bool {
  @contents.has(wanted) and @on_disk is some(safe) and safe.has(wanted)
}

// After a crash, the tin may lack a tune at first, and saving it then would lose that for good. So
// each change waits for this. A tab that was frozen may also have missed another's change.
fn catch_up() {
  await until @on_disk is not none
  @saved.read_again()
}

pub data NotSaved {}

pub fn keep(wanted: Tune) {
  await catch_up()
  save_with(wanted)
}

// Gives the place in the tin that it had, if it was still there.
pub fn throw_out(unwanted: Tune) -> Int? {
  await catch_up()
  place = @contents.tunes.find(unwanted)
  save_without(unwanted)
  place
}

fn save_with(wanted: Tune) {
  claim before Storage.set_if_unchanged(_, _, was, now) { loses_no_other(was, now, none) }

  change(it => it.keep(wanted))
}

fn save_without(unwanted: Tune) {
  claim before Storage.set_if_unchanged(_, _, was, now) { loses_no_other(was, now, unwanted) }

  change(it => it.throw_out(unwanted))
}

// Whether the text that's saved still has each tune that could be read from the one it replaces.
spec fn loses_no_other(was: Str?, now: Str, unwanted: Tune?) -> Bool {
  text = was else return true
  every earlier: Tin {
    if json.means(text, earlier) {
      any later: Tin {
        json.spells(now, later) and every kept in earlier.tunes {
          later.tunes.has(kept) or (unwanted is some(thrown) and kept.is_same(thrown))
        }
      }
    }
  }
}

// Changes the tin as it's saved now, which may be newer than what this tab has heard of.
fn change<E>(make_change: fn(edit Tin) fails E) {
  // It leaves the calendar alone.
  claim before Storage.set(_, written, _) { written == "tin.unread" or written == "tin" }

  text = Storage.get(area, key)
  found = if text is some(there) { json.try_decode<Tin>(there) } else { none }
  before = found else Tin()
  var changed = copy before
  make_change(edit changed)
  if changed == before { return }

  if found is none and text is some(damaged) {
    if not Storage.set(area, "{key}.unread", damaged) { fail NotSaved {} }
  }

  if not Storage.set_if_unchanged(area, key, text, json.encode(changed)) { fail NotSaved {} }
}
