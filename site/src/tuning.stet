// The scales that the bristles can be tuned to. Each has five notes and no semitones, so whatever
// grows, its notes can ring together.
import json { Json }
import ./bristles { Bristle }

pub table Tuning | label: Str {
  meadow         | "Meadow"
  trench         | "Trench"
  brine          | "Brine"
}

pub Tuning is Json

// The D that's two octaves below middle D, in hertz.
const keynote = 73.416

// A major pentatonic, a minor one, and one that's built on sevenths and sounds like a gamelan.
fn ratios(tuning: Tuning) -> List<F64> {
  match tuning {
    :meadow => [1.0, 9.0 / 8.0, 5.0 / 4.0, 3.0 / 2.0, 5.0 / 3.0]
    :trench => [1.0, 6.0 / 5.0, 4.0 / 3.0, 3.0 / 2.0, 9.0 / 5.0]
    :brine => [1.0, 8.0 / 7.0, 4.0 / 3.0, 3.0 / 2.0, 7.0 / 4.0]
  }
}

pub fn Tuning.frequency(self, bristle: Bristle) -> F64 {
  degree = bristle.degree()
  keynote * F64(degree / 5).exp2() * ratios(self)[degree % 5]
}

expect Tuning.meadow.frequency(Bristle { side: :low, place: 0 }).is_near(110.1, 0.1)
expect Tuning.meadow.frequency(Bristle { side: :high, place: 1 }).is_near(440.5, 0.1)
expect Tuning.trench.frequency(Bristle { side: :high, place: 0 }).is_near(352.4, 0.1)

test "no two notes of a scale are as close as a semitone" {
  steps = ratios(each(Tuning.all)) + [2.0]
  for i in 1..steps.size { expect steps[i] / steps[i - 1] > 1.1 }
}

test "a speck that spreads moves by more than a semitone, and less than a tritone" {
  (tuning, seed) = (each(Tuning.all), each(bristles.all))
  for place in bristles.places.filter(it => bristles.are_neighbors(it, seed.place)) {
    ratio = tuning.frequency(Bristle { ..seed, place }) / tuning.frequency(seed)
    expect 1.1 < max(ratio, 1.0 / ratio) < 1.4
  }
}
