// How the warden follows the pointer. His place is in whole numbers, so that he arrives exactly.
import ./point { Point, point }
import ./pose { downward_reach, side_reach, upward_reach }
import ./street

const per_unit = 16
const top_pace = 40

// He slows down as he arrives, by covering this fraction of what's left in each tick.
const easing = 22

// The road in front of the floats, as far as he can go and still be in the picture in any pose.
const leftmost = side_reach * per_unit
const rightmost = (street.width.to_int_clamped() - side_reach) * per_unit
const rearmost = 335 * per_unit
const foremost = (street.height.to_int_clamped() - downward_reach) * per_unit

type Across = Int where leftmost <= it <= rightmost
type Down = Int where rearmost <= it <= foremost

pub data Spot { x: Across, y: Down }

pub fn Spot.nearest(to: Point) -> Spot {
  // It's the nearest place where he may stand, to within a sixteenth of a unit.
  claim if to.is_inside(1e6) {
    (F64(result.x) / 16.0 - to.x.clamp(192.0, 808.0)).abs() < 0.063
      and (F64(result.y) / 16.0 - to.y.clamp(335.0, 583.0)).abs() < 0.063
  }

  scaled = to * F64(per_unit)
  Spot {
    x: scaled.x.to_int_clamped(leftmost, rightmost),
    y: scaled.y.to_int_clamped(rearmost, foremost),
  }
}

pub fn Spot.point(self) -> Point {
  claim F64(side_reach) - 0.001 <= result.x <= street.width - F64(side_reach) + 0.001
  claim F64(upward_reach) <= result.y <= street.height - F64(downward_reach) + 0.001

  point(F64(@x), F64(@y)) / F64(per_unit)
}

pub fn Spot.offset_from(self, other: Spot) -> Point {
  claim if (@x - other.x).abs() <= top_pace { result.x.abs() <= 2.6 }
  claim if (@y - other.y).abs() <= top_pace { result.y.abs() <= 2.6 }
  claim if self == other { result.x == 0.0 and result.length() == 0.0 }

  point(F64(@x - other.x), F64(@y - other.y)) / F64(per_unit)
}

pub fn Spot.gap(self, other: Spot) -> Int { (other.x - @x).abs() + (other.y - @y).abs() }

pub fn Spot.step_toward(self, goal: Spot) -> Spot {
  claim result == goal or result.gap(goal) < @gap(goal)

  // He trots there, and never jumps.
  claim (result.x - @x).abs() <= top_pace and (result.y - @y).abs() <= top_pace

  (across, down) = ((goal.x - @x).abs(), (goal.y - @y).abs())

  // This is within an eighth of the true distance.
  distance = max(across, down) + min(across, down) / 2
  if distance == 0 { return self }
  pace = min(distance / easing + 2, top_pace)
  Spot {
    x: approach(@x, goal.x, across * pace / distance),
    y: approach(@y, goal.y, down * pace / distance),
  }
}

fn approach(from: Int, to: Int, step: Int) -> Int {
  if from < to { min(from + max(step, 1), to) } else { max(from - max(step, 1), to) }
}

expect Spot.nearest(point(-50, 20)).point() == point(192, 335)
expect Spot.nearest(point(999, 599)).point() == point(808, 583)
expect Spot.nearest(point(999, 400)).point() == point(808, 400)
expect Spot.nearest(point(500, 480)).point() == point(500, 480)

test "he gets from anywhere to anywhere in five seconds" (start: Spot, goal: Spot) {
  var spot = start
  for _ in 0..600 { spot = spot.step_toward(goal) }
  expect spot == goal
}
