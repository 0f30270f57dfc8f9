// A position or an offset in a drawing, with y pointing down.
pub data Point { x: F64 = 0.0, y: F64 = 0.0 }
pub Point is vector

pub fn at(x: F64, y: F64) -> Point { Point { x, y } }

pub fn Point.length(self) -> F64 { @x.hypot(@y) }

pub fn Point.degrees(self) -> F64 { @y.atan2(@x).to_degrees() }

// Turns clockwise, as SVG does.
pub fn Point.turned(self, degrees: F64) -> Point {
  (sine, cosine) = (degrees.to_radians().sin(), degrees.to_radians().cos())
  at(@x * cosine - @y * sine, @x * sine + @y * cosine)
}

pub fn Point.toward(self, other: Point, part: F64) -> Point { self + (other - self) * part }

// As it's written in a path or a transform.
pub fn Point.svg(self) -> Text { "{@x.to_fixed(1)} {@y.to_fixed(1)}" }

// Rises smoothly from 0 to 1 as `time` goes from `start` to `end`.
pub fn ease(time: F64, start: F64, end: F64) -> F64 {
  part = ((time - start) / (end - start)).clamp(0.0, 1.0)
  part * part * (3.0 - 2.0 * part)
}
