// The signs on which the drivers show what the warden seems to have said. In the street he's drawn
// over everything, so they're on poles that keep them above him. On the card they're on the floats'
// sides, and panels 7 and 8 also have them large.
import ../rules/parade { Parade }
import ../rules/point { Circle, Point, point }
import ../rules/school { School }
import ../rules/signal { Signal }
import ../rules/street
import ../rules/traffic { Traffic }
import ../rules/trot { Spot }
import ./colors { ink, livery, red, white }
import ./pen { Pen }

part proofs/signs

// A sign in the street, and the face that's inside its rim.
const radius = 30.0
const face_radius = 25.0

// A face on a float's side. Every other is this one, scaled.
const side_face = Circle { center: point(20, -34), radius: 20 }

// The y of a sign's middle at the top of its pole, and the least that the two middles are apart.
const top = radius + 2.0
const spacing = radius * 2.0 + 1.0

// He can cover only the bottom of a sign that's this far above his feet, and little of one that's
// further than this to his side.
const headroom = 300.0
const elbow_room = 130.0

// Where each school's sign is, while he stands at `spot`.
pub fn places(traffic: Traffic, spot: Spot) -> [Circle; 2] {
  claim every school: School {
    is_over(result[Int(school)], traffic.position(school))
      and is_above(result[Int(school)], spot.point())
  }

  claim every school: School {
    if traffic.heeds_him(school) { is_in_picture(result[Int(school)]) }
  }

  claim are_apart(result[0], result[1])

  (parrot, pineapple) = (across(traffic, :parrot), across(traffic, :pineapple))
  drop = drop_at(pineapple, traffic.separation(), spot.point())
  (parrot_x, pineapple_x) = leaned_apart(parrot, pineapple, least_gap(drop))
  upper = Circle { center: point(parrot_x, top), radius }
  lower = Circle { center: point(pineapple_x, top + drop), radius }
  proof stays_over(upper, parrot, 0.0, traffic.position(:parrot))
  proof stays_over(lower, pineapple, drop, traffic.position(:pineapple))
  proof stays_above(upper, parrot, 0.0, spot.point())
  proof stays_above(lower, pineapple, drop, spot.point())
  proof stays_in_picture(upper, parrot, 0.0, pineapple)
  proof stays_in_picture(lower, pineapple, drop, parrot)
  proof clear_each_other(upper, lower, drop, least_gap(drop))
  [upper, lower]
}

// A float's deck is 240 long, and its top is at 210 or lower.
spec fn is_over(sign: Circle, middle_of_float: F64) -> Bool {
  sign.radius == 30.0 and (sign.center.x - middle_of_float).abs() <= 61.0 and sign.center.y <= 94.0
}

// Its middle is at least 299 above his feet, less however far it's beyond 99 to his side.
spec fn is_above(sign: Circle, feet: Point) -> Bool {
  feet.y - sign.center.y + max((sign.center.x - feet.x).abs() - 99.0, 0.0) >= 299.0
}

spec fn is_in_picture(sign: Circle) -> Bool {
  sign.radius - 0.01 <= sign.center.x <= 1000.01 - sign.radius and sign.radius <= sign.center.y
}

spec fn are_apart(one: Circle, other: Circle) -> Bool {
  (right, down) = (other.center.x - one.center.x, other.center.y - one.center.y)
  right * right + down * down >= (one.radius + other.radius) * (one.radius + other.radius)
}

// A sign is over the middle of its float, but hangs back to stay in the picture until that's
// through.
fn across(traffic: Traffic, school: School) -> F64 {
  claim (result - traffic.position(school)).abs() <= 30.001 and result.abs() <= 1300.0
  claim if school == :parrot { result >= 224.0 } else { result <= 776.0 } or traffic.is_cleared()
  claim if traffic.heeds_him(school) { 29.999 <= result <= 970.001 }

  middle = traffic.position(school)
  to_far_edge = street.middle.x - (middle - street.middle.x) * school.facing
  middle + (to_far_edge - radius).clamp(-radius, 0.0) * school.facing
}

// In two lanes the Pineapple's sign is lowered for the Parrot's to pass over, as far as he allows.
fn drop_at(x: F64, separation: F64, feet: Point) -> F64 {
  proved require x.abs() <= 1300.0, 0.0 <= separation <= 1.001
  proved require 0.0 <= feet.x <= 1000.0, 334.0 <= feet.y <= 600.0

  claim 0.0 <= result <= spacing + 0.1
  claim top + result <= feet.y - headroom + max((x - feet.x).abs() - elbow_room, 0.0) + 0.001

  lowest = feet.y - headroom + max((x - feet.x).abs() - elbow_room, 0.0)
  min(spacing * separation, lowest - top)
}

// How far apart two signs have to be across the street, when one is this much lower.
fn least_gap(drop: F64) -> F64 {
  proved require 0.0 <= drop <= 62.0

  claim 0.0 <= result <= spacing + 0.001
  claim result * result + drop * drop >= spacing * spacing - 0.1

  max(spacing * spacing - drop * drop, 0.0).sqrt()
}

// Two signs that would be nearer than `gap` each give way by half.
fn leaned_apart(one: F64, other: F64, gap: F64) -> (F64, F64) {
  proved require one.abs() <= 1300.0, other.abs() <= 1300.0, 0.0 <= gap <= 61.01

  claim (result.1 - result.0).abs() >= gap - 0.001
  claim (result.0 - one).abs() <= 30.6 and (result.1 - other).abs() <= 30.6
  claim result.0 == one or (other - one).abs() <= 62.0
  claim result.1 == other or (one - other).abs() <= 62.0

  overlap = gap - (other - one).abs()
  if overlap <= 0.0 { return (one, other) }
  lean = overlap / 2.0
  if one <= other { (one - lean, other + lean) } else { (one + lean, other - lean) }
}

// A float that's driving by itself shows that it's advancing.
fn shown(traffic: Traffic, school: School) -> Signal {
  if traffic.heeds_him(school) { traffic.truck(school).signal } else { :advance }
}

pub proof fn says_what_the_glove_says(before: Parade, goal: Spot, school: School) {
  claim if after_tick(before, goal) is some(parade) and parade.traffic.heeds_him(school) {
    shown(parade.traffic, school) == Signal.shown_to(school, parade.warden.pose)
  }
}

fn after_tick(before: Parade, goal: Spot) -> Parade? {
  var parade = before
  parade.tick(goal)
  parade
}

pub fn draw_pole(pen: Pen, school: School, foot: Point, sign: Circle) {
  pen.line([foot, sign.center], 10, ink)
  pen.line([foot, sign.center], 6, livery(school).pale)
}

// A rim in its school's color says whose a sign is, even over the other float.
pub fn draw_in_street(pen: Pen, traffic: Traffic, school: School, sign: Circle) {
  pen.disc(sign.center, sign.radius, livery(school).main)
  draw_face_in(pen, Circle { ..sign, radius: face_radius }, school, shown(traffic, school))
}

// A panel's signs go by his gloves, even for a float that has left.
pub fn draw_large(pen: Pen, traffic: Traffic, school: School, sign: Circle) {
  draw_face_in(pen, sign, school, traffic.truck(school).signal)
}

// Draws on a float that's at the origin, facing right.
pub fn draw_on_side(pen: Pen, traffic: Traffic, school: School) {
  pen.placed(side_face.center, () => draw_face(pen, traffic.truck(school).signal))
}

fn draw_face_in(pen: Pen, place: Circle, school: School, signal: Signal) {
  pen.placed(
    place.center,
    () => draw_face(pen, signal),
    scale: place.radius / side_face.radius,
    facing: school.facing,
  )
}

fn draw_face(pen: Pen, signal: Signal) {
  pen.disc(point(0, 0), side_face.radius, white)
  match signal {
    :advance => {
      pen.disc(point(0, 0), 17, "#118a43")
      pen.shape("M-11 -4H0V-11L13 0L0 11V4H-11Z", white)
    }
    :back_up => {
      pen.disc(point(0, 0), 17, red)
      pen.shape("M11 -4H0V-11L-13 0L0 11V4H11Z", white)
    }
    :wait => {
      pen.disc(point(0, 0), 17, ink)
      pen.shape("M-8 -8H-2V8H-8ZM2 -8H8V8H2Z", white)
    }
  }
}
