// The whole street, from the back to the front.
import ../rules/parade { Parade }
import ../rules/point { Circle, Point, point }
import ../rules/school { School }
import ../rules/signal { arm_watched_by }
import ../rules/street
import ../rules/ticks { tick_seconds }
import ../rules/troupe
import ../rules/warden { Warden }
import ./backdrop
import ./colors
import ./figure
import ./floats
import ./flourishes
import ./pen { Pen }
import ./performers
import ./rings
import ./signs

const lane_y = 300.0

pub fn draw(pen: Pen, parade: Parade, goal: Point) {
  glory = parade.glory()
  backdrop.draw(pen)
  if glory > 0.0 {
    pen.faded(glory, () => flourishes.draw_fireworks(pen, parade.rhythm.count(:parrot)))
  }

  backdrop.draw_roundel(pen, parade.rhythm, street.is_midway(parade.warden.feet()))
  places = signs.places(parade.traffic, parade.warden.spot)
  draw_floats(pen, parade, places)
  for school in School.all {
    draw_sight_line(pen, parade, school, places[Int(school)].center)
  }

  flourishes.draw_balloons(pen, parade.traffic)
  draw_schools(pen, parade)
  if glory > 0.0 {
    flourishes.draw_confetti(pen, F64(parade.ticks) * tick_seconds, glory)
  }

  for pulse in parade.pulses { rings.draw_ring(pen, pulse) }
  pen.hoop(goal, point(17, 7), 2.5, colors.white)
  draw_shadow_and_regalia(pen, parade.warden, glory)
  pen.placed(parade.warden.feet(), () => figure.draw_halo(pen, parade.warden.pose))
  flourishes.draw_whistle(pen, parade)
  flourishes.draw_viewfinder(pen, parade)
  for school in School.all {
    signs.draw_in_street(pen, parade.traffic, school, places[Int(school)])
  }

  // A burst is larger than a sign, so it only tints one that it's on.
  for pulse in parade.pulses { rings.draw_burst(pen, pulse, opacity: 0.25) }
  pen.around(places, () => for pulse in parade.pulses { rings.draw_burst(pen, pulse) })

  // He is drawn over everything, so that no pulse reaches him out of sight.
  draw_warden(pen, parade.warden, places)
}

fn draw_floats(pen: Pen, parade: Parade, places: [Circle; 2]) {
  for school in School.all {
    (ground, scale) = floats.placing(parade.traffic, school)
    deck = ground + point(0, lane_y + floats.deck_y * scale)
    signs.draw_pole(pen, school, deck, places[Int(school)])
  }

  pen.placed(point(0, lane_y), () => {
    floats.draw_in_lanes(pen, parade.traffic, school => {
      floats.draw(pen, parade.traffic, school, parade.rhythm.count(school))
    })
  })
}

fn draw_schools(pen: Pen, parade: Parade) {
  for school in School.all {
    members = troupe.members(school, F64(parade.ticks) * tick_seconds, parade.sidesteps)
    for performer in members.sorted_by(member => member.feet.y.to_int_clamped()) {
      performers.draw(pen, performer, parade.rhythm.count(school), parade.is_on_break())
    }
  }
}

fn draw_shadow_and_regalia(pen: Pen, warden: Warden, glory: F64) {
  pen.oval(warden.feet(), 46.0 + warden.balance.topple() * 0.7, 9, colors.shadow)
  if glory > 0.0 {
    pen.placed(warden.feet(), () => flourishes.draw_regalia(pen, warden.pose, glory))
  }
}

fn draw_warden(pen: Pen, warden: Warden, places: [Circle]) {
  from_feet = places.map(sign => Circle { ..sign, center: sign.center - warden.feet() })
  pen.placed(warden.feet(), () => figure.draw(pen, warden.pose, warden.nerves, signs: from_feet))
  rings.draw_sparks(pen, warden)
}

// A dotted line joins each driver's sign to the glove that it answers to.
fn draw_sight_line(pen: Pen, parade: Parade, school: School, sign: Point) {
  if parade.traffic.truck(school).signal == :wait or not parade.traffic.heeds_him(school) { return }
  glove = parade.warden.tips()[Int(arm_watched_by(school))]
  dots = (sign.distance_to(glove) / 12.0).to_int_clamped(0, 100)
  for i in 2..max(dots, 2) {
    pen.disc(sign + (glove - sign).with_length(F64(i) * 12.0), 1.8, "#d5d4f5")
  }
}
