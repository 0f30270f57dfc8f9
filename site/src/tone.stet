// What a bristle sounds like, from a faint tick when it's bare to a round hum when it's ripe.
import json { Json }
import ./arm { Ripeness }
import ./bristles { Bristle }
import ./current { Current, favor }
import ./rhythm { Motion }
import ./tuning { Tuning }
import ./verse { Verse }

// `overtone` and `knock` are multiples of the pitch. `swell` and `ring` are the seconds that a
// fully ripe note takes to rise and to die away.
pub table Voice | label: Str  | overtone: F64 | color: F64 | knock: F64 | swell: F64 | ring: F64 {
  hum           | "Hum"       | 2.0           | 0.3        | 6.0        | 0.045      | 3.4
  glass         | "Sea glass" | 3.0           | 0.22       | 8.2        | 0.006      | 4.0
  wood          | "Driftwood" | 4.0           | 0.2        | 10.0       | 0.008      | 2.2
}

pub Voice is Json

// One sine wave, which rises to `level` over `attack` seconds and fades out over `decay`.
pub data Partial { frequency: F64, level: F64, attack: F64, decay: F64 }

// One bristle's sound, which begins `delay` of the way through its beat.
pub data Tone { bristle: Bristle, delay: F64, partials: List<Partial> }

// This is 24 decibels below a ripe note in a still current.
const faintest = 0.008

pub data Instrument { tuning: Tuning = :meadow, voice: Voice = :hum }
pub Instrument is Json

// All that's heard on one beat.
pub fn Instrument.tones(self, motion: Motion, verse: Verse, current: Current) -> List<Tone> {
  claim result.map(it => it.bristle) == rhythm.touches(motion).map(it => it.bristle)
  claim every i, touch in rhythm.touches(motion) { identical(result[i].delay, touch.delay) }
  claim every tone in result {
    tone.partials.size > 0 and tone.partials[0].level >= faintest
  }

  rhythm.touches(motion).map(touch => {
    bristle = touch.bristle
    partials = @partials(bristle, verse.ripeness(bristle), force(bristle, motion, current))
    Tone { bristle, delay: touch.delay, partials }
  })
}

// A wider stream plucks harder, the long bristles carry the pulse, and the comb is gentlest of all.
fn force(bristle: Bristle, motion: Motion, current: Current) -> F64 {
  claim 0.5 <= result <= 1.5

  if motion is :combing(_) { return 0.5 }
  accent = if bristles.is_long(bristle.place) { 1.0 } else { 0.8 }
  accent * (1.0 + 0.18 * F64(favor(current, bristle.side)))
}

fn Instrument.partials(self, bristle: Bristle, ripeness: Ripeness, strength: F64) -> List<Partial> {
  claim result.size > 0 and (if 0.5 <= strength <= 1.5 { result[0].level >= faintest })

  frequency = @tuning.frequency(bristle)
  tick = Partial {
    frequency: frequency * @voice.knock,
    level: 0.009 * strength,
    attack: 0.001,
    decay: 0.03,
  }

  if ripeness == 0 {
    return [Partial { frequency, level: 0.018 * strength, attack: 0.002, decay: 0.07 }, tick]
  }

  // Even a speck has a clear pitch, so that the last tune can be heard in the seeds that it left.
  grown = F64(ripeness) / F64(arm.full)
  level = (0.055 + 0.075 * grown) * strength
  attack = 0.002 + @voice.swell * grown * grown
  decay = 0.2 + @voice.ring * grown.pow(1.6)

  // Small speakers can't play the low arm's pitches, so it gets more overtone.
  color = @voice.color * (if bristle.side == :low { 1.6 } else { 0.6 })
  [
    Partial { frequency, level, attack, decay },
    // This one is a little sharp, and its slow beating against the first is the hum.
    Partial { frequency: frequency + 1.3, level: 0.3 * level * grown, attack: 4.0 * attack, decay },
    Partial {
      frequency: frequency * @voice.overtone,
      level: level * color,
      attack,
      decay: 0.6 * decay,
    },
    tick,
  ]
}

// From -1 on the left to 1 on the right, as in the picture.
pub fn Tone.pan(self) -> F64 {
  claim if @bristle.side == :low { -1.0 <= result <= -0.1 } else { 0.1 <= result <= 1.0 }

  width = 0.2 + 0.025 * F64(@bristle.place)
  if @bristle.side == :low { -width } else { width }
}
