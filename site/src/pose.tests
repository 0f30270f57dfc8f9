test "a bristle is upright in the middle of its stream when it sounds" {
  motion = Motion.swaying(each(0..64))
  for touch in rhythm.touches(motion) {
    pose = Pose(motion, touch.delay)
    expect pose.root(touch.bristle).x.is_near(stream_x(touch.bristle.side), 0.01)
    expect pose.tip(touch.bristle).x.is_near(stream_x(touch.bristle.side), 0.01)
  }
}

test "no bristle crosses a stream in silence" {
  // The longest verse has six sways, and an encore can add two.
  motion = Motion.swaying(each(0..256))
  (before, after) = (Pose(motion, 0.0), Pose(motion, 1.0))
  crossing = bristles.all.filter(bristle => Side.all.any(side => {
    (before.tip(bristle).x < stream_x(side)) != (after.tip(bristle).x < stream_x(side))
  }))

  expect crossing == rhythm.touches(motion).map(it => it.bristle)
}

test "a bristle is under the comb when it sounds in a harvest" {
  beat: Size = each(0..22)
  for touch in rhythm.touches(:combing(beat)) {
    pose = Pose(:combing(beat), touch.delay)
    (comb, _) = pose.comb(touch.bristle.side, F64(beat) + touch.delay)
    expect (comb - pose.root(touch.bristle)).length() < 0.01
  }
}

test "the crab doesn't jump from one beat to the next" {
  var motions = List.filled_by(32, beat => Motion.swaying(beat))
  motions += List.filled_by(22, beat => Motion.combing(beat))
  for i, motion in motions {
    (before, after) = (Pose(motion, 1.0), Pose(motions[(i + 1) % motions.size], 0.0))
    expect (before.body - after.body).length() < 0.01
    expect bristles.all.all(it => (before.tip(it) - after.tip(it)).length() < 0.01)
  }
}
