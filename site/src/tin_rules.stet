// The seed tin's rules.
import json { Json }
import ./tune_rules { Tune }

pub const capacity = 24

// The newest comes first.
pub type Tin { pub readonly tunes: List<Tune> }
  claim @tunes.size <= capacity
  // allow(slow-guard): The claim above has already refused a list of more than 24.
  claim every i in 0..@tunes.size {
    every j in 0..i { not @tunes[i].is_same(@tunes[j]) }
  }

pub Tin is Json

pub data Full {}

pub fn Tin.new() -> Tin { Tin { tunes: [] } }

pub fn Tin.has(self, wanted: Tune) -> Bool { @tunes.any(kept => kept.is_same(wanted)) }

pub fn Tin.keep(edit self, wanted: Tune) {
  claim fails == (old @tunes.size == 24 and not (old self).has(wanted))
  claim @tunes == if fails or (old self).has(wanted) { old @tunes } else { [wanted] + old @tunes }

  // No tune is pushed out or renamed to make way for it.
  claim every kept in old @tunes { @tunes.has(kept) }

  if @has(wanted) { return }
  if @tunes.size == capacity { fail Full {} }
  @tunes.insert(0, wanted)
}

pub fn Tin.throw_out(edit self, unwanted: Tune) {
  claim @tunes == (old @tunes).filter(kept => not kept.is_same(unwanted))
  claim not @has(unwanted)

  @tunes.retain(kept => not kept.is_same(unwanted))
}
