import ./pose { Pose }
import ./rhythm { Motion }

test "the water is drawn through a bristle's root and its tip as it sounds" {
  motion = Motion.swaying(each(0..32))
  for touch in rhythm.touches(motion) {
    posed = Pose(motion, touch.delay)
    for end in [posed.root(touch.bristle), posed.tip(touch.bristle)] {
      middle = in_stream(touch.bristle.side, 1.0 - end.y / seep_y, 0.0)
      expect (middle - end).length() < 1.0
    }
  }
}
