// Why a sign keeps its place when it's lowered by `drop`, and leans a little way from `x`.
part of signs

spec fn hangs_from(sign: Circle, x: F64, drop: F64) -> Bool {
  x.abs() <= 1300.0
    and 0.0 <= drop <= 61.1
    and sign.radius == radius
    and sign.center.y == top + drop
    and (sign.center.x - x).abs() <= 30.6
}

proof fn stays_over(sign: Circle, x: F64, drop: F64, middle: F64) {
  require hangs_from(sign, x, drop), (x - middle).abs() <= 30.001

  claim is_over(sign, middle)
}

proof fn stays_above(sign: Circle, x: F64, drop: F64, feet: Point) {
  require hangs_from(sign, x, drop), 0.0 <= feet.x <= 1000.0, 334.0 <= feet.y <= 600.0
  require drop == 0.0
    or top + drop <= feet.y - headroom + max((x - feet.x).abs() - elbow_room, 0.0) + 0.001

  claim is_above(sign, feet)
}

proof fn clear_each_other(upper: Circle, lower: Circle, drop: F64, gap: F64) {
  require upper.radius == radius, lower.radius == radius
  require upper.center.x.abs() <= 1400.0, lower.center.x.abs() <= 1400.0
  require upper.center.y == top, lower.center.y == top + drop
  require 0.0 <= drop <= 62.0, 0.0 <= gap <= 62.0
  require gap * gap + drop * drop >= spacing * spacing - 0.1
  require (lower.center.x - upper.center.x).abs() >= gap - 0.001

  claim are_apart(upper, lower)
}

// In a round they can meet only far from the edges, so neither leans out of the picture.
proof fn stays_in_picture(sign: Circle, x: F64, drop: F64, other_x: F64) {
  require hangs_from(sign, x, drop), other_x.abs() <= 1300.0
  require sign.center.x == x or (other_x - x).abs() <= 62.0

  claim if 29.999 <= x <= 970.001
      and ((x >= 224.0 and other_x <= 776.0) or (x <= 776.0 and other_x >= 224.0)) {
    is_in_picture(sign)
  }
}
