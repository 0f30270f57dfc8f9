import random
import ./garden { Garden }
import ./pose { Pose }

const elbow = Bristle { side: :high, place: 0 }

// In this verse, both elbows have a seed.
fn level_at_elbow(side: bristles.Side, motion: Motion, current: Current) -> F64 {
  heard = Instrument {}.tones(motion, Verse.first(0), current)
  found =
    heard.first_where(it => it.bristle == Bristle { side, place: 0 }) else panic("it's silent")
  found.partials[0].level
}

test "a note gets louder and longer as it ripens, and keeps its pitch" {
  instrument = Instrument { voice: each(Voice.all) }
  notes = List.filled_by(101, ripeness => instrument.partials(elbow, ripeness, 1.0)[0])
  for i in 1..=100 {
    expect notes[i].level > notes[i - 1].level and notes[i].decay > notes[i - 1].decay
    expect notes[i].frequency == notes[0].frequency
  }

  expect notes[0].decay < 0.1 and notes[100].decay > 2.0
}

test "the favored arm is louder, and the other quieter" {
  expect level_at_elbow(:high, :swaying(1), 1) > level_at_elbow(:high, :swaying(1), 0)
  expect level_at_elbow(:low, :swaying(13), 1) < level_at_elbow(:low, :swaying(13), 0)
}

test "the comb is softer than the weakest stream" {
  expect level_at_elbow(:high, :combing(9), 0) < level_at_elbow(:high, :swaying(1), -2)
}

test "the further right a bristle is drawn, the further right it's heard" {
  posed = Pose(:swaying(each(0..32)), 0.5)
  by_ear = bristles.all.sorted_by(bristle => Tone { bristle, delay: 0.5, partials: [] }.pan())
  expect by_ear == bristles.all.sorted_by(bristle => posed.root(bristle).x)
}

test "an hour has no silence of three seconds, and never more than twelve notes ringing" {
  set_time_limit(120s)
  current: Current = each(-2, 0, 2)
  longest_ringing = Instrument { voice: :glass }
  var rng = random.new(current), growing = Garden(7)
  var last_sound = 0.0, endings = List<F64>()
  for beat in 0..13_334 {
    growing.advance(current, rng.below(1_000_000))
    heard = longest_ringing.tones(growing.motion, growing.heard(), current)
    for played in heard.sorted_by(it => it.delay) {
      now = (F64(beat) + played.delay) * 0.27
      expect now - last_sound < 3.0
      last_sound = now

      // Halfway through its decay, a note has fallen by 30 decibels.
      endings.retain(ending => ending > now)
      endings.push(now + played.partials[0].decay / 2.0)
      expect endings.size <= 12
    }
  }
}
