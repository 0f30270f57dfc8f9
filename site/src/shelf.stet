// Where the seed tin is kept in the browser. Every tab shares it, whichever garden that grows.
import json
import page
import storage
import ./tin { Tin }
import ./tune { Tune }

// This area outlasts a crash, which can take the last minute's saves from the usual one.
const area = page.StorageArea.unsent
const key = "tin"

// The slot only reads. If it saved, a change that found no room would show and be saved later.
live saved = storage.slot(key, Tin(), area: area)

pub live contents = @saved.value
pub live is_damaged = @saved.is_unreadable

pub data NotSaved {}

pub fn keep(wanted: Tune) { change(it => it.keep(wanted)) }

pub fn throw_out(unwanted: Tune) { change(it => it.throw_out(unwanted)) }

// Changes the tin as it's saved now, which may be newer than what this tab has heard of.
fn change<E>(make_change: fn(edit Tin) fails E) {
  @saved.read_again()
  text = Storage.get(area, key)
  found = if text is some(written) { json.try_decode<Tin>(written) } else { none }
  before = found else Tin()
  var changed = copy before
  make_change(edit changed)
  if changed == before { return }

  if found is none and text is some(damaged) {
    if not Storage.set(area, "{key}.unread", damaged) { fail NotSaved {} }
  }

  if not Storage.set_if_unchanged(area, key, text, json.encode(changed)) { fail NotSaved {} }
}
