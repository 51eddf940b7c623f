// The whole street, from the back to the front.
import ../rules/parade { Parade }
import ../rules/point { Circle, Point, point }
import ../rules/school { School }
import ../rules/signal { Signal, arm_watched_by }
import ../rules/street
import ../rules/ticks { tick_seconds }
import ../rules/traffic { Traffic }
import ../rules/troupe
import ../rules/warden { Warden }
import ./backdrop
import ./colors
import ./figure
import ./floats
import ./flourishes
import ./pen { Pen }
import ./performers
import ./rings

const lane_y = 300.0

// A rim in its school's color says whose a sign is, even in front of the other float.
const rim_radius = floats.sign_radius + 3.0

pub fn draw(pen: Pen, parade: Parade, goal: Point) {
  glory = parade.glory()
  backdrop.draw(pen)
  if glory > 0.0 {
    pen.faded(glory, () => flourishes.draw_fireworks(pen, parade.rhythm.count(:parrot)))
  }

  backdrop.draw_roundel(pen, parade.rhythm, street.is_midway(parade.warden.feet()))
  pen.placed(
    point(0, lane_y),
    () => floats.draw(pen, parade.traffic, school => parade.rhythm.count(school), has_signs: false),
  )
  for school in School.all { draw_sight_line(pen, parade, school) }
  flourishes.draw_balloons(pen, parade.traffic)
  draw_schools(pen, parade)
  if glory > 0.0 {
    flourishes.draw_confetti(pen, F64(parade.ticks) * tick_seconds, glory)
  }

  for pulse in parade.pulses { rings.draw_ring(pen, pulse) }
  pen.hoop(goal, point(17, 7), 2.5, colors.white)
  draw_shadow_and_regalia(pen, parade.warden, glory)
  pen.placed(parade.warden.feet(), () => figure.draw_halo(pen, parade.warden.pose))
  flourishes.draw_whistle(pen, parade)
  flourishes.draw_viewfinder(pen, parade)
  for school in School.all { draw_sign(pen, parade.traffic, school) }

  // A burst is larger than a sign, so it only tints one that it's on.
  signs = School.all.map(school => Circle {
    center: sign_place(parade.traffic, school),
    radius: rim_radius,
  })

  for pulse in parade.pulses { rings.draw_burst(pen, pulse, opacity: 0.25) }
  pen.around(signs, () => for pulse in parade.pulses { rings.draw_burst(pen, pulse) })

  // He is drawn over everything, so that no pulse reaches him out of sight.
  draw_warden(pen, parade.warden, signs)
}

fn draw_schools(pen: Pen, parade: Parade) {
  for school in School.all {
    members = troupe.members(school, F64(parade.ticks) * tick_seconds, parade.sidesteps)
    for performer in members.sorted_by(member => member.feet.y.to_int_clamped()) {
      performers.draw(pen, performer, parade.rhythm.count(school), parade.is_on_break())
    }
  }
}

fn draw_shadow_and_regalia(pen: Pen, warden: Warden, glory: F64) {
  pen.oval(warden.feet(), 46.0 + warden.balance.topple() * 0.7, 9, colors.shadow)
  if glory > 0.0 {
    pen.placed(warden.feet(), () => flourishes.draw_regalia(pen, warden.pose, glory))
  }
}

fn draw_warden(pen: Pen, warden: Warden, signs: [Circle]) {
  from_feet = signs.map(sign => Circle { ..sign, center: sign.center - warden.feet() })
  pen.placed(warden.feet(), () => figure.draw(pen, warden.pose, warden.nerves, signs: from_feet))
  rings.draw_sparks(pen, warden)
}

// A sign slides along its truck to stay in the picture, until the float is through.
pub fn sign_place(traffic: Traffic, school: School) -> Point {
  (ground, scale) = floats.placing(traffic, school)
  to_far_edge = street.middle.x - (ground.x - street.middle.x) * school.facing
  ahead = (to_far_edge - rim_radius).clamp(-rim_radius, floats.sign_at.x * scale)
  ground + point(ahead * school.facing, lane_y + floats.sign_at.y * scale)
}

// A float that's driving by itself shows that it's advancing.
fn draw_sign(pen: Pen, traffic: Traffic, school: School) {
  center = sign_place(traffic, school)
  signal = if traffic.heeds_him(school) { traffic.truck(school).signal } else { Signal.advance }
  pen.disc(center, rim_radius, colors.livery(school).main)
  pen.placed(center, () => floats.draw_sign(pen, signal), facing: school.facing)
}

// A dotted line joins each driver's sign to the glove that it answers to.
fn draw_sight_line(pen: Pen, parade: Parade, school: School) {
  if parade.traffic.truck(school).signal == :wait or not parade.traffic.heeds_him(school) { return }
  sign = sign_place(parade.traffic, school)
  glove = parade.warden.tips()[Int(arm_watched_by(school))]
  dots = (sign.distance_to(glove) / 12.0).to_int_clamped(0, 100)
  for i in 2..max(dots, 2) {
    pen.disc(sign + (glove - sign).with_length(F64(i) * 12.0), 1.8, "#d5d4f5")
  }
}
