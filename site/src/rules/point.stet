import json { Json }

// A place in the picture, or a step across it, with y pointing down.
pub data Point { x: F64, y: F64 }
pub Point is vector
pub Point is Json

pub data Circle { center: Point, radius: F64 }

pub fn point(x: F64, y: F64) -> Point { Point { x, y } }

// A step of length 1. At 0 degrees it hangs straight down, and at 90 it points to the right.
pub fn hanging(degrees: F64) -> Point {
  claim result.is_unit() and result.leans_by(degrees)

  step = point(degrees.to_radians().sin(), degrees.to_radians().cos())

  // The prover knows nothing of sine and cosine, so the two facts that it needs are checked here.
  if not (step.is_unit() and step.leans_by(degrees)) { panic("no angle here is infinite or NaN") }
  step
}

// A step of length 1. At 0 degrees it stands straight up, and at 90 it points to the right.
pub fn rising(degrees: F64) -> Point {
  claim result.is_unit() and result.leans_by(degrees)

  step = hanging(degrees)
  point(step.x, -step.y)
}

// Whether it's no more than `reach` from the origin, both across and down.
pub spec fn Point.is_inside(self, reach: F64) -> Bool { @x.abs() <= reach and @y.abs() <= reach }

// Whether it's no longer than 1, allowing for rounding.
pub fn Point.is_unit(self) -> Bool {
  @x.abs() <= 1.000001 and @y.abs() <= 1.000001 and @x * @x + @y * @y <= 1.000001
}

// Up to 70 degrees, a sine is at least an eightieth of its angle.
pub fn Point.leans_by(self, degrees: F64) -> Bool {
  degrees.abs() > 70.0 or 80.0 * @x * degrees >= degrees * degrees - 0.001
}

pub fn Point.length(self) -> F64 {
  claim not (result < 0.0)

  (@x * @x + @y * @y).sqrt()
}

pub fn Point.distance_to(self, other: Point) -> F64 { (other - self).length() }

pub fn Point.toward(self, other: Point, fraction: F64) -> Point { self + (other - self) * fraction }

// A step of next to no length has no direction, and stays as it is.
pub fn Point.with_length(self, length: F64) -> Point {
  claim if @is_inside(1000.0) and length == 8.0 { result.is_inside(10.0) }

  if @length() < 1e-6 { self } else { self * (length / @length()) }
}

// Turns clockwise about the origin.
pub fn Point.turned(self, degrees: F64) -> Point { @tipped(rising(degrees)) }

// Turns about the origin, so that what pointed straight up points along the unit step `up`.
pub fn Point.tipped(self, up: Point) -> Point {
  point(-@x * up.y - @y * up.x, @x * up.x - @y * up.y)
}

expect rising(0).turned(90).distance_to(point(1, 0)) < 1e-9
expect point(3, 4).with_length(10) == point(6, 8)

test "sine and cosine pass their check at every hundredth of a degree, and at extreme angles" {
  for hundredths in -72_000..=72_000 {
    expect hanging(F64(hundredths) / 100.0).length().is_near(1.0, 1e-12)
  }

  for degrees in [1e-320, -1e-160, 1e15] { expect hanging(degrees).length().is_near(1.0, 1e-12) }
}
