// The floats' signs in the street. He's drawn over everything, so they're on poles that keep them
// above him.
import ../rules/point { Circle, Point, point }
import ../rules/school { School }
import ../rules/signal { Signal }
import ../rules/street
import ../rules/traffic { Traffic }
import ./colors { ink, livery }
import ./floats
import ./pen { Pen }

const radius = 30.0
const face_radius = 25.0

// The y of a sign's middle at the top of its pole, and the least that the two middles are apart.
const top = radius + 2.0
const spacing = radius * 2.0 + 1.0

// He can cover only the bottom of a sign that's this far above his feet, and little of one that's
// further than this to his side.
const headroom = 300.0
const elbow_room = 130.0

// Where each school's sign is, while he stands at `feet`.
pub fn places(traffic: Traffic, feet: Point) -> [Circle; 2] {
  (parrot, pineapple) = (across(traffic, :parrot), across(traffic, :pineapple))

  // In two lanes the Pineapple's is lowered for the Parrot's to pass over, as far as he allows.
  lowest = feet.y - headroom + max((pineapple - feet.x).abs() - elbow_room, 0.0)
  drop = min(spacing * traffic.separation(), lowest - top)

  // If that isn't far enough, they lean apart.
  overlap = (spacing * spacing - drop * drop).sqrt() - (pineapple - parrot).abs()
  lean = max(overlap, 0.0) * if parrot <= pineapple { 0.5 } else { -0.5 }
  [
    Circle { center: point(parrot - lean, top), radius },
    Circle { center: point(pineapple + lean, top + drop), radius },
  ]
}

// A sign is over the middle of its float, but hangs back to stay in the picture until that's
// through.
fn across(traffic: Traffic, school: School) -> F64 {
  middle = traffic.position(school)
  to_far_edge = street.middle.x - (middle - street.middle.x) * school.facing
  middle + (to_far_edge - radius).clamp(-radius, 0.0) * school.facing
}

// A float that's driving by itself shows that it's advancing.
fn shown(traffic: Traffic, school: School) -> Signal {
  if traffic.heeds_him(school) { traffic.truck(school).signal } else { :advance }
}

pub fn draw_pole(pen: Pen, school: School, foot: Point, sign: Circle) {
  pen.line([foot, sign.center], 10, ink)
  pen.line([foot, sign.center], 6, livery(school).pale)
}

// A rim in its school's color says whose a sign is, even over the other float.
pub fn draw(pen: Pen, traffic: Traffic, school: School, sign: Circle) {
  pen.disc(sign.center, sign.radius, livery(school).main)
  pen.placed(
    sign.center,
    () => floats.draw_sign(pen, shown(traffic, school)),
    scale: face_radius / floats.sign_radius,
    facing: school.facing,
  )
}
