// The pulses: as rings in the street, as a burst where one meets the warden, and as a spark that
// runs through each part that it takes.
import ../rules/anatomy { Part }
import ../rules/pulse { Pulse, band_width, follow_through, range }
import ../rules/street
import ../rules/warden { Warden }
import ./colors { livery, white }
import ./pen { Pen }

const spark_ticks = 20

// A ring is plain to see for as long as it can touch him, so it never fades right out.
pub fn draw_ring(pen: Pen, pulse: Pulse) {
  colors = livery(pulse.beat.school)
  drums = street.drums_of(pulse.beat.school)
  freshness = max(1.0 - pulse.radius / range, 0.0)
  band = min(band_width, pulse.radius)
  pen.faded(
    0.1 + freshness * 0.25,
    () => pen.ring(drums, pulse.radius - band / 2.0, band, colors.main),
  )
  pen.faded(
    0.5 + freshness * 2.0,
    () => pen.ring(drums, pulse.radius, 2.0 + freshness * 5.0, colors.main),
  )
}

pub fn draw_burst(pen: Pen, pulse: Pulse, opacity: F64 = 1.0) {
  touch = pulse.touch else return
  progress = (pulse.radius - touch.radius) / follow_through
  if progress >= 1.0 { return }
  colors = livery(pulse.beat.school)
  pen.faded(min(2.0 - progress * 2.0, 1.0) * opacity, () => {
    pen.star(touch.at, 24.0 + progress * 14.0, 8, colors.main)
    pen.star(touch.at, 16.0 + progress * 6.0, 8, colors.pale)
  })
}

pub fn draw_sparks(pen: Pen, warden: Warden) {
  for part in Part.all {
    hold = warden.nerves.hold_on(part) else continue
    if hold.age >= spark_ticks { continue }
    radius = 20.0 * (1.0 - F64(hold.age) / F64(spark_ticks))
    pen.star(warden.feet() + warden.pose.middle_of(part), radius, 4, white, waist: 0.35)
  }
}
