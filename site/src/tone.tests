const elbow = Bristle { side: :high, place: 0 }

// In this verse, both elbows have a seed.
fn level_at_elbow(side: bristles.Side, motion: Motion, current: Current) -> F64 {
  heard = Instrument {}.tones(motion, Verse.first(0), current)
  found =
    heard.first_where(it => it.bristle == Bristle { side, place: 0 }) else panic("it's silent")
  found.partials[0].level
}

test "a note gets louder and longer as it ripens, and keeps its pitch" {
  instrument = Instrument { voice: each(Voice.all) }
  notes = List.filled_by(101, ripeness => instrument.partials(elbow, ripeness, 1.0)[0])
  for i in 1..=100 {
    expect notes[i].level > notes[i - 1].level and notes[i].decay > notes[i - 1].decay
    expect notes[i].frequency == notes[0].frequency
  }

  expect notes[0].decay < 0.1 and notes[100].decay > 2.0
}

test "the favored arm is louder, and the other quieter" {
  expect level_at_elbow(:high, :swaying(1), 1) > level_at_elbow(:high, :swaying(1), 0)
  expect level_at_elbow(:low, :swaying(13), 1) < level_at_elbow(:low, :swaying(13), 0)
}

test "the comb is softer than the weakest stream" {
  expect level_at_elbow(:high, :combing(9), 0) < level_at_elbow(:high, :swaying(1), -2)
}
