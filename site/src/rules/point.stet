// A place in the picture, or a step across it, with y pointing down.
pub data Point { x: F64, y: F64 }
pub Point is vector

pub fn point(x: F64, y: F64) -> Point { Point { x, y } }

// A step of length 1. At 0 degrees it hangs straight down, and at 90 it points to the right.
pub fn hanging(degrees: F64) -> Point {
  point(degrees.to_radians().sin(), degrees.to_radians().cos())
}

// A step of length 1. At 0 degrees it stands straight up, and at 90 it points to the right.
pub fn rising(degrees: F64) -> Point { hanging(180.0 - degrees) }

pub fn Point.length(self) -> F64 {
  claim not (result < 0.0)

  (@x * @x + @y * @y).sqrt()
}

pub fn Point.distance_to(self, other: Point) -> F64 { (other - self).length() }

pub fn Point.toward(self, other: Point, fraction: F64) -> Point { self + (other - self) * fraction }

// A step of no length has no direction, and stays as it is.
pub fn Point.with_length(self, length: F64) -> Point {
  if @length() == 0.0 { self } else { self * (length / @length()) }
}

// Turns clockwise about the origin.
pub fn Point.turned(self, degrees: F64) -> Point {
  (sin, cos) = (degrees.to_radians().sin(), degrees.to_radians().cos())
  point(@x * cos - @y * sin, @x * sin + @y * cos)
}

expect rising(0).turned(90).distance_to(point(1, 0)) < 1e-9
expect point(3, 4).with_length(10) == point(6, 8)
