// The crab's timing: which bristle is in the water, or under the comb, on each beat.
import ./bristles { Bristle, Place, Side, per_arm }

pub const beat_length = 270ms

// A sway is a stroke to the left and a stroke back. Each takes every bristle through the water
// once, so the tune is played forward and then backward, as in a crab canon.
pub const stroke = 16
pub const sway = 2 * stroke

// A harvest is a pause to settle down, the run of the comb, and a pause to swallow.
pub const harvest_beats = 22
pub const comb_start = 5
pub const combed_per_beat = 3

// What the crab is doing, and for how many beats it has been doing it.
pub type Motion = swaying(beat: Size) | combing(beat: Size)

// The place on this arm that's in the rising water. There's none while the crab turns round.
pub fn place_in_water(side: Side, beat: Size) -> Place? {
  along = try Place.of(beat % stroke - 1)
  if starts_at_elbow(side, beat) { along } else { per_arm - 1 - along }
}

// As the crab moves, one arm enters its stream by the elbow while the other enters by the claw.
fn starts_at_elbow(side: Side, beat: Size) -> Bool { (beat % sway < stroke) == (side == :high) }

// The beat, counted from the start of this beat's stroke, on which a place is in the water.
pub fn turn_in_water(side: Side, place: Place, beat: Size) -> Int {
  claim 1 <= result <= per_arm
  claim (place_in_water(side, beat) == place) == (beat % stroke == result)

  if starts_at_elbow(side, beat) { place + 1 } else { per_arm - place }
}

// How many bristles the comb touches before this one. It runs down the high arm and then the low.
pub fn turn_under_comb(bristle: Bristle) -> Int {
  (if bristle.side == :high { 0 } else { per_arm }) + per_arm - 1 - bristle.place
}

// A bristle that's played, and how far through the beat that happens. Nothing is played at the very
// start of a beat, which leaves time to have its sound ready.
pub data Touch { bristle: Bristle, delay: F64 }

const mid_beat = 0.5

pub fn touches(motion: Motion) -> List<Touch> {
  match motion {
    :swaying(beat) => Side.all.filter_map(side => water_touch(side, beat))
    :combing(beat) => bristles.all.filter_map(bristle => comb_touch(bristle, beat))
  }
}

// In every sway, each bristle is played once on the way out and once on the way back.
pub proof fn a_sway_plays_each_bristle_twice(bristle: Bristle, beat: Size) {
  spec ahead_of_it = if bristle.side == :high { bristle.place } else { 12 - bristle.place }
  spec is_due = beat % 32 == 1 + ahead_of_it or beat % 32 == 29 - ahead_of_it
  claim touches(:swaying(beat)).count(it => it.bristle == bristle) == (if is_due { 1 } else { 0 })
}

fn water_touch(side: Side, beat: Size) -> Touch? {
  Touch { bristle: Bristle { side, place: try place_in_water(side, beat) }, delay: mid_beat }
}

fn comb_touch(bristle: Bristle, beat: Size) -> Touch? {
  if comb_start + turn_under_comb(bristle) / combed_per_beat != beat { return none }
  Touch { bristle, delay: comb_time(bristle) - F64(beat) }
}

// When the comb reaches this bristle, in beats from the start of the harvest.
pub fn comb_time(bristle: Bristle) -> F64 {
  F64(comb_start) + 0.3 + F64(turn_under_comb(bristle)) / F64(combed_per_beat)
}

// How many beats ago this bristle was last played, if this motion has played it yet.
pub fn since_played(bristle: Bristle, motion: Motion, part: F64) -> F64? {
  match motion {
    :combing(beat) => {
      since = F64(beat) + part - comb_time(bristle)
      if since >= 0.0 { since } else { none }
    }
    :swaying(beat) => {
      for earlier in reverse max(beat - sway, 0)..=beat {
        since = F64(beat - earlier) + part - mid_beat
        if since >= 0.0 and place_in_water(bristle.side, earlier) == bristle.place { return since }
      }

      none
    }
  }
}
