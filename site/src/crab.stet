// The crab's body and limbs. Its bristles are in tufts.stet.
import ./bristles { Side }
import ./point { Point, at }
import ./pose { Pose, outward }

pub view Legs(pose: Pose, side: Side) {
  for leg in 0..3 {
    rank = F64(leg)
    hip = pose.on_body(at(outward(side) * (42.0 - 5.0 * rank), 4.0 + 20.0 * rank))
    foot = at(outward(side) * (172.0 - 44.0 * rank), 540.0 - 7.0 * rank)
    knee = bend(hip, foot, side, 134.0 - 23.0 * rank)
    ankle = knee.toward(foot, 0.62) + at(outward(side) * 14.0, 0.0)
    <Segment from={ankle} to={foot} width={9.0}/>
    <Segment from={knee} to={ankle} width={16.0}/>
    <Segment from={hip} to={knee} width={20.0}/>
  }
}

// The joint between two bones of about this length. It sticks out further as their ends close up.
fn bend(from: Point, to: Point, side: Side, bone: F64) -> Point {
  span = (to - from).length()
  rise = 0.6 * max(bone * bone - span * span / 4.0, 0.0).sqrt()
  from.toward(to, 0.42) + (to - from).turned(-outward(side) * 90.0) * (rise / span)
}

pub view Arm(pose: Pose, side: Side, time: F64) {
  forearm = pose.forearm(side)
  shoulder = pose.on_body(at(outward(side) * 26.0, -14.0))
  (elbow, wrist) = (forearm.point(-1.0), forearm.point(13.4))

  <Segment from={shoulder} to={elbow} width={24.0}/>
  <Segment from={elbow} to={forearm.point(6.0)} width={30.0}/>
  <Segment from={forearm.point(6.0)} to={wrist} width={32.0}/>
  <g transform="translate({wrist.svg()}) scale({0.9 * outward(side)} 0.9) rotate({34.0 - 34.0 * pose.settled})">
    <Claw gape={7.0 + 7.0 * (time * 0.6 + outward(side)).sin()}/>
  </g>
}

// One plump piece of a limb, shaded along its lower edge like an engraving.
view Segment(from: Point, to: Point, width: F64) {
  length = (to - from).length()
  (end, belly) = (width * 0.36, width * 0.72)
  flip = if to.x < from.x { -1 } else { 1 }

  <g transform="translate({from.svg()}) rotate({(to - from).degrees()}) scale(1 {flip})">
    <path
      class="shell-plate"
      d="M0 {-end} Q{length / 2.0} {-belly} {length} {-end} a{end} {end} 0 0 1 0 {2.0 * end} Q{length / 2.0} {belly} 0 {end} a{end} {end} 0 0 1 0 {-2.0 * end}"
    />
    <path
      class="hatching"
      stroke-width={end * 0.8}
      d="M4 {end * 0.5} Q{length / 2.0} {belly * 0.72} {length} {end * 0.5}"
    />
  </g>
}

view Claw(gape: F64) {
  <path
    class="shell-plate blush"
    transform="rotate({-gape} -10 -42)"
    d="M-19-40C-28-60-20-80-3-92C-9-76-8-60 0-44Z"
  />
  <path class="shell-plate blush" d="M22-36C28-60 18-84 0-97C6-80 6-62-1-44Z"/>
  <path
    class="shell-plate"
    d="M-11 4C-26-10-26-32-18-46C-6-42 8-44 22-50C28-30 26-8 11 5Q0 12-11 4Z"
  />
  <path class="hatching" stroke-width="8" d="M17-42C21-26 18-10 7 1"/>
}

// `chewing` is how far the mouth is open, from 0 to 1.
pub view Body(pose: Pose, chewing: F64) {
  <g class="crab-body" transform="translate({pose.body.svg()}) rotate({pose.tilt})">
    <path class="feeler" d="M-7-66C-12-92-24-104-38-106M7-66C12-92 24-104 38-106"/>
    <path class="shell-plate blush" d="M-26 66Q-24 88 0 89Q24 88 26 66Z"/>
    <path class="shell-plate" d="M-38 52Q-36 77 0 78Q36 77 38 52Z"/>
    <path
      class="shell-plate"
      d="M0-78L9-68C40-62 58-24 58 14C58 48 34 66 0 66C-34 66-58 48-58 14C-58-24-40-62-9-68Z"
    />
    <path
      class="hatching"
      stroke-width="11"
      d="M38-38C48-20 52-2 51 16C50 44 30 59 0 59C-18 59-32 54-41 44"
    />
    <path
      class="groove"
      d="M-49-8Q-24-14-15 2Q0 10 15 2Q24-14 49-8M-15 2Q-22 24-11 42Q0 48 11 42Q22 24 15 2"
    />
    <ellipse class="cheek" cx="-27" cy="-33" rx="8" ry="5"/>
    <ellipse class="cheek" cx="27" cy="-33" rx="8" ry="5"/>
    // A yeti crab is all but blind, so this one keeps its eyes shut.
    <path class="face" d="M-25-47q7 7 14 0M11-47q7 7 14 0"/>
    <path
      class="face mouth"
      d="M-7-35Q0 {-29.0 + 16.0 * chewing} 7-35Q0 {-29.0 - 10.0 * chewing} -7-35"
    />
  </g>
}
