// Where the crab's parts are at any moment. The seep is at x = 0.
//
// The arms are placed from the rhythm, so that a bristle is in the middle of its stream, or under
// the comb, at just the moment when it sounds.
import math { pi }
import ./bristles { Bristle, Side }
import ./point { Point, at, ease }
import ./rhythm { Motion }

const stream_offset = 188.0
const bristle_spacing = 17.0
const last_place = F64(bristles.per_arm - 1)

// -1 for the left of the picture, and 1 for the right.
pub fn outward(side: Side) -> F64 {
  if side == :low { -1.0 } else { 1.0 }
}

pub fn stream_x(side: Side) -> F64 { outward(side) * stream_offset }

// `start` is the root of the first bristle, and `step` leads from each root to the next. The
// bristles stand `lean` degrees from upright.
pub data Forearm { start: Point, step: Point, lean: F64 = 0.0 }

pub fn Forearm.point(self, place: F64) -> Point { @start + @step * place }

// `settled` goes from 0 while the crab sways to 1 while it sits on the seep to eat.
pub data Pose { body: Point, tilt: F64, low: Forearm, high: Forearm, settled: F64 = 0.0 }

pub fn Pose.forearm(self, side: Side) -> Forearm {
  if side == :low { @low } else { @high }
}

pub fn Pose.root(self, bristle: Bristle) -> Point {
  @forearm(bristle.side).point(F64(bristle.place))
}

// The long bristles stand up from the arm, and the short ones hang below it.
pub fn tip_height(bristle: Bristle) -> F64 {
  if bristles.is_long(bristle.place) { -74.0 } else { 60.0 }
}

pub fn Pose.tip(self, bristle: Bristle) -> Point {
  @root(bristle) + at(0.0, tip_height(bristle)).turned(@forearm(bristle.side).lean)
}

pub fn Pose.on_body(self, offset: Point) -> Point { @body + offset.turned(@tilt) }

pub fn Pose.mouth(self) -> Point { @on_body(at(0.0, -34.0)) }

// `part` is how much of the motion's beat has gone by.
pub fn Pose.new(motion: Motion, part: F64) -> Pose {
  match motion {
    :swaying(beat) => swaying(F64(beat % rhythm.sway) + part)
    :combing(beat) => combing(F64(beat) + part)
  }
}

// The place on the high arm that's in the water. It moves one place to a beat, and slows to turn
// round once it's past either end.
fn high_place_in_water(beats: F64) -> F64 {
  since_first = (beats - 1.5).floor_mod(F64(rhythm.sway))
  along = since_first.floor_mod(F64(rhythm.stroke))
  beyond = max(along - last_place, 0.0)
  place = along - beyond * beyond / (F64(rhythm.stroke) - last_place)
  if since_first < F64(rhythm.stroke) { place } else { last_place - place }
}

fn swaying(beats: F64) -> Pose {
  place = high_place_in_water(beats)

  // The body leads the arms a little, as a dancer's does.
  swing = (beats * pi / F64(rhythm.stroke) + 0.2).cos()
  bob = 3.0 * ((beats - 1.5) * pi / 2.0).cos()
  height = 392.0 + 12.0 * swing * swing + bob
  Pose {
    body: at(72.0 * swing, height),
    tilt: 7.0 * swing,
    low: in_stream(:low, last_place - place, 42.0 + 5.0 * swing, height - 88.0 - 12.0 * swing),
    high: in_stream(:high, place, 42.0 - 5.0 * swing, height - 88.0 + 12.0 * swing),
  }
}

fn step_along(side: Side, slope: F64) -> Point {
  at(outward(side) * bristle_spacing, 0.0).turned(-outward(side) * slope)
}

fn in_stream(side: Side, place: F64, slope: F64, height: F64) -> Forearm {
  step = step_along(side, slope)
  Forearm { start: at(stream_x(side) - step.x * place, height), step }
}

// A harvest begins and ends where a sway does.
fn combing(beats: F64) -> Pose {
  end = F64(rhythm.harvest_beats)
  settled = ease(beats, 0.0, F64(rhythm.comb_start)) - ease(beats, end - 5.0, end)
  from = swaying(0.0)
  Pose {
    body: from.body.toward(at(0.0, 446.0), settled),
    tilt: from.tilt * (1.0 - settled),
    low: drawn_in(from.low, :low, settled),
    high: drawn_in(from.high, :high, settled),
    settled,
  }
}

fn drawn_in(forearm: Forearm, side: Side, settled: F64) -> Forearm {
  turn = (step_along(side, 80.0).degrees() - forearm.step.degrees()) * settled
  Forearm {
    start: forearm.start.toward(at(outward(side) * 128.0, 396.0), settled),
    step: forearm.step.turned(turn),
    lean: -outward(side) * 58.0 * settled,
  }
}

// Where this side's comb is, `beats` into a harvest, and how far it has reached out from the mouth.
pub fn Pose.comb(self, side: Side, beats: F64) -> (Point, F64) {
  first = rhythm.comb_time(Bristle { side, place: bristles.per_arm - 1 })
  last = rhythm.comb_time(Bristle { side, place: 0 })
  place = last_place * ((last - beats) / (last - first)).clamp(0.0, 1.0)
  reach = ease(beats, first - 2.5, first) - ease(beats, last, last + 2.5)
  (@mouth().toward(@forearm(side).point(place), reach), reach)
}
