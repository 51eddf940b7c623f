// The whole street, from the back to the front.
import ../rules/parade { Parade }
import ../rules/point { Point, point }
import ../rules/street
import ../rules/warden { Warden }
import ./colors
import ./figure
import ./pen { Pen }
import ./rings

pub fn draw(pen: Pen, parade: Parade, goal: Point) {
  pen.box(point(0, 0), street.width, street.height, colors.road)
  for pulse in parade.pulses { rings.draw_ring(pen, pulse) }
  pen.hoop(goal, point(17, 7), 2.5, colors.white)
  for pulse in parade.pulses { rings.draw_burst(pen, pulse) }
  draw_warden(pen, parade.warden)
}

fn draw_warden(pen: Pen, warden: Warden) {
  pen.oval(warden.feet(), 46.0 + warden.balance.topple() * 0.7, 9, colors.shadow)
  pen.placed(warden.feet(), () => figure.draw(pen, warden.pose, warden.nerves))
  rings.draw_sparks(pen, warden)
}
