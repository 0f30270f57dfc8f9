// The seep's water, which parts around the crab and rises in a stream for each arm.
import ./bristles { Side }
import ./point { Point, at, ease }
import ./pose { outward, stream_x }
import ./seabed { scatter }

const seep_y = 524.0
const bubble_count = 30

// A point in a stream. `risen` goes from 0 at the seep to 1 at the top of the picture, and `across`
// is its distance from the stream's middle. The stream is straight by the time it meets the arm.
fn in_stream(side: Side, risen: F64, across: F64) -> Point {
  bend = 1.0 - (1.0 - min(risen / 0.26, 1.0)).powi(2)
  at(
    stream_x(side) * bend + across,
    seep_y * (1.0 - risen) + 0.4 * across * outward(side) * (1.0 - bend),
  )
}

fn ribbon(side: Side, width: F64, time: F64) -> Text {
  var left = List<Text>(), right = List<Text>()
  for i in 0..=48 {
    risen = F64(i) / 48.0
    half = width * (0.75 + 0.6 * risen + 0.12 * (risen * 24.0 - time * 0.7).sin())
    left.push(in_stream(side, risen, -half).svg())
    right.push(in_stream(side, risen, half).svg())
  }

  "M{(left + right.reversed()).join("L")}Z"
}

// `drift` is the current. The stream that it favors is wider, and has larger bubbles.
pub view Stream(side: Side, drift: F64, time: F64) {
  strength = 1.0 + 0.32 * drift * outward(side)

  <g class="stream {side.name}">
    <path d={ribbon(side, 26.0 * strength, time)}/>
    <path d={ribbon(side, 9.0 * strength, time + 3.0)}/>
    for bubble in 0..bubble_count {
      risen =
        (scatter(bubble, 7 + Int(side)) + time * (0.022 + 0.02 * scatter(bubble, 9))).floor_mod(1.0)
      center = in_stream(side, risen, 17.0 * strength * (F64(bubble) + risen * 9.0).sin())
      radius = (1.4 + 3.0 * scatter(bubble, 10)) * strength.sqrt() * ease(risen, -0.05, 0.1)
      <circle cx={center.x.to_fixed(1)} cy={center.y.to_fixed(1)} r={radius.to_fixed(1)}/>
    }
  </g>
}
