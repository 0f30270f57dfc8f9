import random
import ./garden { Garden }
import ./helpers
import ./pose { Pose }
import ./tune_rules { Tune }

const elbow = Bristle { side: :high, place: 0 }
const a_sway = List.filled_by(rhythm.sway, beat => Motion.swaying(beat))
const a_harvest = List.filled_by(rhythm.harvest_beats, beat => Motion.combing(beat))

// A bristle's first sound in these beats of a new verse.
fn first_sound(bristle: Bristle, beats: [Motion], current: Current) -> Partial {
  verse = Verse.first(0)
  heard = beats.flat_map(motion => Instrument {}.tones(motion, verse, current))
  found = heard.first_where(it => it.bristle == bristle) else panic("it's silent")
  found.partials[0]
}

test "a note gets louder and longer as it ripens, and keeps its pitch" {
  instrument = Instrument { voice: each(Voice.all) }
  notes = List.filled_by(101, ripeness => instrument.partials(elbow, ripeness, 1.0)[0])
  for i in 1..=100 {
    expect notes[i].level > notes[i - 1].level and notes[i].decay > notes[i - 1].decay
    expect notes[i].frequency == notes[0].frequency
  }

  expect notes[0].decay < 0.1 and notes[100].decay > 2.0
}

test "a bristle has its own pitch in the water and under the comb, and rings only if it's sown" {
  bristle = each(bristles.all)
  for sound in [first_sound(bristle, a_sway, 0), first_sound(bristle, a_harvest, 0)] {
    expect sound.frequency == Tuning.meadow.frequency(bristle)
    expect helpers.rings(sound) == (Verse.first(0).ripeness(bristle) > 0)
  }
}

test "each step of the current makes the favored arm louder, and the other quieter" {
  bristle = each(bristles.all)
  for current in -2..2 {
    change =
      first_sound(bristle, a_sway, current + 1).level - first_sound(bristle, a_sway, current).level
    expect if bristle.side == :high { change > 0.0 } else { change < 0.0 }
  }
}

test "the comb is softer than the weakest stream" {
  bristle = each(bristles.all)
  current: Current = each(-2..=2)
  expect first_sound(bristle, a_harvest, current).level
    < first_sound(bristle, a_sway, current).level
}

test "the comb's whole run is heard, at over a third of a still stream's level" {
  bristle = each(bristles.all)
  current: Current = each(-2..=2)
  expect first_sound(bristle, a_harvest, current).level
    > first_sound(bristle, a_sway, 0).level / 3.0
}

test "the further right a bristle is drawn, the further right it's heard" {
  posed = Pose(:swaying(each(0..32)), 0.5)
  by_ear = bristles.all.sorted_by(bristle => Tone { bristle, delay: 0.5, partials: [] }.pan())
  expect by_ear == bristles.all.sorted_by(bristle => posed.root(bristle).x)
}

test "an hour has no silence of three seconds, and never more than twelve notes ringing" {
  set_time_limit(120s)
  current: Current = each(-2..=2)

  // This tune's ten notes are crowded together where the crab turns round.
  sown: Tune? = each(none, helpers.tune_on([0, 3, 1, 2, 4], [12, 11, 9, 10, 8]))
  longest_ringing = Instrument { voice: :glass }
  var rng = random.new(current), growing = Garden(7)
  var last_sound = 0.0, endings = List<F64>()
  for beat in 0..13_334 {
    growing.sow(if beat % 600 < 400 { copy sown } else { none })
    growing.advance(current, rng.below(1_000_000))
    heard = longest_ringing.tones(growing.motion, growing.heard(), current)
    for played in heard.sorted_by(it => it.delay) {
      now = (F64(beat) + played.delay) * 0.27
      expect now - last_sound < 3.0
      last_sound = now

      // Halfway through its decay, a note has fallen by 30 decibels.
      endings.retain(ending => ending > now)
      endings.push(now + played.partials[0].decay / 2.0)
      expect endings.size <= 12
    }
  }
}
