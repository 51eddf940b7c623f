// What's drawn over the street for an occasion: a viewfinder when a panel is taken, his whistle,
// and a party when the schools are in unison or the intersection is clear.
import math { pi }
import ../rules/parade { Parade }
import ../rules/point { Point, point, rising }
import ../rules/pose { Pose }
import ../rules/street
import ../rules/traffic { Traffic, celebration_ticks }
import ./colors { ink, livery, white }
import ./pen { Pen }

const viewfinder_ticks = 90
const whistle_ticks = 110
const below_signs = 152.0
const above_dancers = 184.0

const party_colors: List<Text> = [
  livery(:parrot).main,
  livery(:pineapple).trim,
  livery(:pineapple).main,
  livery(:parrot).trim,
]

pub fn draw_viewfinder(pen: Pen, parade: Parade) {
  procedure = parade.card.latest else return
  panel = parade.card.panel(procedure) else return
  progress = F64(parade.ticks - panel.shot.tick) / F64(viewfinder_ticks)
  if progress >= 1.0 { return }

  center = parade.warden.feet() + panel.shot.pose.waist
  half = 118.0 + 50.0 * max(1.0 - progress * 7.0, 0.0)
  pen.faded(3.0 - progress * 3.0, () => {
    for turn in [0.0, 90.0, 180.0, 270.0] {
      corner = [point(half - 34.0, half), point(half, half), point(half, half - 34.0)]
      pen.line(corner.map(at => center + at.turned(turn)), 5, white)
    }

    pen.disc(center - half, 19, white)
    pen.label("{procedure.number()}", center - half + point(0, 1), 22, ink)
  })
}

pub fn draw_whistle(pen: Pen, parade: Parade) {
  if parade.ticks_since_whistle >= whistle_ticks { return }
  head = parade.warden.feet() + parade.warden.pose.head
  side = if head.x < street.middle.x { 1.0 } else { -1.0 }

  // No sign is in front of the bubble, which goes down among the dancers only when he does.
  lowest = if parade.warden.balance.stance() == :upright { above_dancers } else { street.height }
  bubble = point(head.x + side * 124.0, (head.y - 34.0).clamp(below_signs, lowest))
  pen.polygon([head + point(side * 16.0, 12), bubble - point(0, 14), bubble + point(0, 20)], white)
  pen.oval(bubble, 66, 27, white)
  pen.label("PRRRT!", bubble, 25, ink)
}

// A rocket bursts on every beat, and lasts for three.
pub fn draw_fireworks(pen: Pen, count: F64) {
  for age in 0..3 {
    number = count.floor().to_int_clamped(0, 1_000_000) + 3 - age
    progress = (count.floor_mod(1.0) + F64(age)) / 3.0
    offset = point(F64(230 + number * 97 % 230), F64(50 + number * 53 % 70))
    for side in [-1.0, 1.0] {
      draw_rocket(
        pen,
        point(street.middle.x + offset.x * side, offset.y),
        progress,
        party_colors[number % 4],
      )
    }
  }
}

fn draw_rocket(pen: Pen, center: Point, progress: F64, color: Str) {
  for i in 0..14 {
    ray = rising(F64(i) * 360.0 / 14.0) * 90.0
    pen.line([center + ray * progress, center + ray * progress.cbrt()], 5.5 - progress * 5.0, color)
  }
}

// In unison he wears both schools' feathers, which fan out as `glory` goes from 0 to 1.
pub fn draw_regalia(pen: Pen, pose: Pose, glory: F64) {
  for i in -8..=8 {
    reach = (pose.chest - pose.waist).turned(F64(i) * 13.0 * glory).with_length(140.0 * glory)
    pen.feather(pose.chest, pose.chest + reach * 1.03, 25, ink)
    pen.feather(pose.chest, pose.chest + reach, 21, party_colors[i.abs() % 4])
    pen.disc(pose.chest + reach * 0.76, 5, white)
  }
}

// They're let go below the picture as the second float gets through, and have all left the top of
// it by the next round.
pub fn draw_balloons(pen: Pen, traffic: Traffic) {
  if not traffic.is_cleared() { return }
  progress = 1.0 - F64(traffic.ticks_until_round) / F64(celebration_ticks)
  for i in 0..36 {
    depth = F64(i * i * 37 % 420)
    sway = (progress * 14.0 + F64(i)).sin() * 10.0
    at = point(F64(30 + i * 263 % 940) + sway, street.height + 30.0 + depth - progress * 1130.0)
    pen.curve(at, at + point(sway, 40), at + point(-sway * 0.5, 66), 1.5, white)
    pen.oval(at, 19, 23, party_colors[i % 4])
    pen.oval(at - point(7, 9), 3.5, 6, white, turn: 30)
  }
}

pub fn draw_confetti(pen: Pen, seconds: F64, glory: F64) {
  for i in 0..110 {
    flutter = seconds * 3.0 + F64(i)
    fall = (F64(i * i * 13) + seconds * F64(60 + i * 31 % 70)).floor_mod(street.height)
    at = point(F64(i * 373 % 1000) + flutter.sin() * 14.0, fall)
    pen.oval(
      at,
      5.0 * glory,
      (flutter * pi).sin().abs() * 3.5 * glory,
      party_colors[i % 4],
      turn: F64(i * 40),
    )
  }
}
