// The bristles as they're drawn: feathery tufts, with bacteria clustered at their tips.
import ./arm { Ripeness }
import ./bristles { Bristle }
import ./clock
import ./player
import ./point { Point, at, ease }
import ./pose { Pose, tip_height }
import ./rhythm

// A bristle glows and quivers for this many beats after it sounds.
const ringing_beats = 3.0

pub view Tuft(bristle: Bristle, pose: Pose) {
  live barbs = feather(tip_height(bristle))
  live since = rhythm.since_played(bristle, player.motion, clock.part)
  live is_combed = player.motion is :combing(_) and @since is not none
  live sounded = player.heard.ripeness(bristle)

  // The comb leaves nothing before a sown verse, whose specks come as the crab starts to sway.
  live left = if player.verse.is_sown() { 0 } else { player.verse.ripeness(bristle) }
  live ripeness = if @is_combed { @left } else { @sounded }

  age = min(@since else ringing_beats, ringing_beats)
  ring = (1.0 - age / ringing_beats).powi(2)
  lean = pose.forearm(bristle.side).lean + 7.0 * ring * (age * 9.0).sin()

  <g
    class="tuft {bristle.side.name}"
    data-place={bristle.place}
    transform="translate({pose.root(bristle).svg()}) rotate({lean.to_fixed(1)})"
  >
    <path class="barbs" d={@barbs}/>
    <path class="shaft" d="M0 0V{tip_height(bristle)}"/>
    <g transform="translate(0 {tip_height(bristle)})">
      if ring > 0.0 {
        size = 6.0 + F64(@sounded) * 0.2
        <circle class="glow" r={size} opacity={ring.to_fixed(2)}/>
        if @sounded > 0 {
          <circle class="ripple" r={size * (1.0 + age * 0.6)} opacity={ring.to_fixed(2)}/>
        }
      }
      if @ripeness > 0 {
        <g transform="translate({left_to_drift(bristle, pose).svg()})">
          <Cluster ripeness={@ripeness}/>
        </g>
      }
    </g>
  </g>
}

// A new speck drifts over from its seed while the crab turns round. This is how far off it still
// is.
fn left_to_drift(bristle: Bristle, posed: Pose) -> Point {
  :swaying(beat) = player.motion else return Point {}
  if player.heard.is_sown() { return Point {} }
  into_turn = beat % rhythm.stroke - (bristles.per_arm + 1)
  newest = player.heard.arm(bristle.side).colonies.last() else return Point {}
  if into_turn < 0 or newest.place != bristle.place or newest.ripeness > arm.speck {
    return Point {}
  }

  seed = Bristle { ..bristle, place: newest.source }
  (posed.tip(seed) - posed.tip(bristle)) * (1.0 - ease(F64(into_turn) + clock.part, 0.0, 2.0))
}

// Barbs on both sides of a shaft, which sweep toward its tip and shorten as they near it.
fn feather(height: F64) -> Text {
  var path = ""
  for i in 1..=11 {
    along = F64(i) / 13.0
    for side in [-1.0, 1.0] {
      spread = side * (15.0 - 9.0 * along * along + 2.0 * (F64(i) * 2.4 + side).sin())
      path += "M{at(0.0, height * along).svg()}q{at(spread * 0.8, height * 0.06).svg()} {at(spread, height * 0.2).svg()}"
    }
  }

  path
}

// A colony has one bead as a speck, and gains another for each tenth of full ripeness.
pub view Cluster(ripeness: Ripeness) {
  golden_angle = 137.5

  <g class="cluster" class.ripe={ripeness >= arm.ripe}>
    for bead in reverse 0..=ripeness / 10 {
      center = at(3.5 * F64(bead).sqrt(), 0.0).turned(golden_angle * F64(bead))
      <circle cx={center.x} cy={center.y} r={5.4}/>
    }
  </g>
}
