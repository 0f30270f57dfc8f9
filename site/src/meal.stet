// The harvest as it's drawn: the combs, and the bacteria on their way to the mouth.
import math { pi }
import ./bristles { Bristle, Side }
import ./point { at, ease }
import ./pose { Pose, outward }
import ./rhythm
import ./tufts { Cluster }
import ./verse { Verse }

const beats_to_mouth = 3.0

// A yeti crab has a pair of comb-like mouthparts. `beats` is how far the harvest has come.
pub view Comb(pose: Pose, side: Side, beats: F64) {
  (head, reach) = pose.comb(side, beats)

  if reach == 0.0 { return }

  base = pose.mouth() + at(outward(side) * 10.0, 2.0)
  joint = base.toward(head, 0.5) + at(outward(side) * 8.0, 26.0) * reach
  stalk = "M{base.svg()}Q{joint.svg()} {head.svg()}"

  <g class="comb {side.name}">
    <path class="outline" d={stalk}/>
    <path class="bone" d={stalk}/>
    <g transform="translate({head.svg()}) rotate({outward(side) * 10.0}) scale({reach})">
      <path
        class="head"
        d="M-42 0Q0-22 42 0v22l-7-20l-7 20l-7-20l-7 20l-7-20l-7 20l-7-20l-7 20l-7-20l-7 20l-7-20l-7 20Z"
      />
    </g>
  </g>
}

// The colonies that have been combed off, and haven't yet reached the mouth.
pub view Mouthfuls(pose: Pose, crop: Verse, side: Side, beats: F64) {
  for colony in crop.arm(side).colonies {
    bristle = Bristle { side, place: colony.place }
    flown = ease(beats - rhythm.comb_time(bristle), 0.0, beats_to_mouth)
    if 0.0 < flown < 1.0 {
      center = pose.tip(bristle).toward(pose.mouth(), flown)
      <g
        class="mouthful {side.name}"
        transform="translate({center.svg()}) scale({1.0 - 0.7 * flown.powi(3)})"
      >
        <Cluster ripeness={colony.ripeness}/>
      </g>
    }
  }
}

// How far the mouth is open, from 0 to 1.
pub fn chewing(beats: F64) -> F64 {
  start = F64(rhythm.comb_start)
  appetite = ease(beats, start - 1.0, start + 1.0) - ease(beats, start + 11.0, start + 14.0)
  appetite * (0.65 + 0.35 * (beats * pi).sin())
}
