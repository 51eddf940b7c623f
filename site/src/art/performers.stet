// The drummers and dancers. Every move is worked out from their own school's count of beats, so
// they can't fall out of time.
import math { pi, tau }
import ../rules/point { Point, hanging, point, rising }
import ../rules/troupe { Performer, big_drum_at, mallet_height }
import ./colors { Livery, gold, ink, livery, shadow, white }
import ./pen { Pen }

const skins: List<Text> = ["#8a5232", "#c98a5a", "#a9693f", "#e2ad80", "#74432b"]
const sides = [-1.0, 1.0]

data Look { colors: Livery, skin: Text }

pub fn draw(pen: Pen, performer: Performer, count: F64, is_on_break: Bool) {
  // During a break, the drummers freeze with their mallets in the air.
  drum_count = if is_on_break { 0.5 } else { count }
  look = Look { colors: livery(performer.school), skin: skins[performer.number % skins.size] }
  pen.oval(performer.feet, 28, 6, shadow)
  pen.placed(
    performer.feet,
    () => match performer.role {
      :lead_drummer => draw_lead_drummer(pen, look, drum_count)
      :drummer => draw_drummer(pen, look, drum_count)
      :passista => draw_passista(pen, look, count)
      :baiana => draw_baiana(pen, look, count)
      :flag_bearer => draw_flag_bearer(pen, look, count)
    },
    facing: performer.school.facing,
  )
}

fn draw_face(pen: Pen, look: Look, at: Point) {
  pen.disc(at, 9, look.skin)
  for side in sides { pen.disc(at + point(1.0 + side * 3.2, -0.5), 1.1, ink) }
  pen.curve(at + point(-2.5, 3.5), at + point(1, 7), at + point(4.5, 3.5), 1.8, white)
}

fn draw_fan(pen: Pen, colors: Livery, root: Point, length: F64, pairs: Int, lean: F64) {
  for i in -pairs..=pairs {
    reach = rising(lean + F64(i) * 19.0) * length
    pen.feather(
      root,
      root + reach,
      length * 0.22,
      if i % 2 == 0 { colors.main } else { colors.trim },
    )
    pen.disc(root + reach * 0.72, length * 0.04, white)
  }
}

fn draw_marcher(pen: Pen, look: Look, count: F64, height: F64) {
  chest = point((count * pi).cos() * 2.5, -height - mallet_height(count) * 3.0)
  for side in sides {
    lift = max((count * pi).sin() * side, 0.0) * 9.0
    foot = point(side * 9.0, -3.0 - lift)
    pen.line([point(side * 5.0, -42), point(side * (8.0 + lift), -22.0 - lift), foot], 8, white)
    pen.oval(foot + point(2, 1), 7, 3.5, look.colors.trim)
  }

  pen.padded(
    [chest - point(9, 0), chest + point(9, 0), point(5, -44), point(-5, -44)],
    5,
    look.colors.main,
  )
  draw_fan(pen, look.colors, chest + point(0, -24), 24, 1, chest.x * 5.0)
  draw_face(pen, look, chest + point(0, -14))
  pen.box(chest + point(-8, -29), 16, 9, white, rounding: 3)
  pen.line([chest + point(-13, -20), chest + point(13, -20)], 3, look.colors.trim)
}

fn draw_mallet_arm(pen: Pen, look: Look, shoulder: Point, hand: Point, head: Point) {
  pen.curve(shoulder, point(hand.x * 1.3, shoulder.y + 8.0), hand, 6, look.skin)
  pen.disc(shoulder, 6, look.colors.trim)
  pen.line([hand, head], 2.5, gold)
  pen.disc(head, 4.5, white)
}

fn draw_drummer(pen: Pen, look: Look, count: F64) {
  draw_marcher(pen, look, count, 68)
  pen.box(point(-17, -48), 34, 26, look.colors.deep, rounding: 4)
  pen.line(
    List.filled_by(7, i => point(F64(i) * 5.0 - 15.0, if i % 2 == 0 { -44.0 } else { -25.0 })),
    1.6,
    look.colors.trim,
  )
  pen.oval(point(0, -48), 18, 5.5, look.colors.pale)

  // One hand plays the beat, and the other answers halfway through it.
  for (side, lift) in [(1.0, mallet_height(count)), (-1.0, mallet_height(count + 0.5))] {
    hand = point(side * 24.0, -57.0 - lift * 22.0)
    draw_mallet_arm(
      pen,
      look,
      point(side * 12.0, -68),
      hand,
      hand + rising(side * (lift * 120.0 - 108.0)) * 19.0,
    )
  }
}

fn draw_lead_drummer(pen: Pen, look: Look, count: F64) {
  draw_marcher(pen, look, count, 82)
  boom = max(1.0 - count.floor_mod(1.0) * 3.0, 0.0) * 5.0
  pen.disc(big_drum_at, 31.0 + boom, look.colors.trim)
  pen.disc(big_drum_at, 26.0 + boom, look.colors.deep)
  pen.star(big_drum_at, 21.0 + boom * 2.0, 8, look.colors.main, waist: 0.6)
  lift = mallet_height(count)
  for side in sides {
    hand = point(side * (28.0 + lift * 8.0), -60.0 - lift * 38.0)
    draw_mallet_arm(
      pen,
      look,
      point(side * 12.0, -82),
      hand,
      hand + rising(side * (lift * 150.0 - 130.0)) * 26.0,
    )
  }
}

fn draw_passista(pen: Pen, look: Look, count: F64) {
  sway = (count * tau).cos()
  hips = point(sway * 6.0, -58)
  chest = point(sway * -1.5, -86)
  draw_fan(pen, look.colors, chest, 66, 5, (count * pi).cos() * 7.0)
  for side in sides {
    lift = max(sway * -side, 0.0) * 11.0
    foot = point(side * (6.0 + lift * 0.4), -4.0 - lift)
    knee = point(side * (5.0 + lift * 1.2), -31.0 - lift * 0.5)
    pen.line([hips + point(side * 5.0, 0), knee, foot], 8, look.skin)
    pen.line([knee.toward(foot, 0.45), foot, foot + point(side * 5.0, 2)], 8, gold)
  }

  draw_dancer_from_waist_up(pen, look, hips, chest, count)
  draw_fan(pen, look.colors, hips + point(0, -7), 25, 4, 180.0 - sway * 16.0)
}

fn draw_dancer_from_waist_up(pen: Pen, look: Look, waist: Point, chest: Point, count: F64) {
  flourish = (count * pi).cos()
  pen.line([waist, chest], 13, look.skin)
  for side in sides {
    angle = side * 100.0 + flourish * 32.0
    elbow = chest + point(side * 7.0, 0) + hanging(angle) * 20.0
    hand = elbow + hanging(angle + side * 28.0 + (count * pi).sin() * 24.0) * 20.0
    pen.line([chest + point(side * 7.0, -2), elbow, hand], 5.5, look.skin)
    pen.disc(elbow.toward(hand, 0.7), 3.8, gold)
  }

  pen.padded(
    [chest + point(-7, 2), chest + point(7, 2), waist.toward(chest, 0.15)],
    4,
    look.colors.pale,
  )
  head = chest + point(flourish * 1.5, -15)
  draw_fan(pen, look.colors, head, 34, 2, flourish * 9.0)
  pen.star(head + point(0, -4), 15, 9, gold, waist: 0.7)
  draw_face(pen, look, head)
}

// The panels of the skirt go round once in four beats, and only those in front are drawn.
fn draw_baiana(pen: Pen, look: Look, count: F64) {
  waist = point(0, -60)
  pen.placed(waist, () => {
    pen.shape("M0 -3Q-44 0 -53 50Q0 70 53 50Q44 0 0 -3Z", look.colors.pale)
    for i in 0..14 {
      angle = (count / 4.0 + F64(i) / 14.0) * tau
      if angle.cos() < 0.0 { continue }
      hem = point(angle.sin() * 50.0, 47.0 + angle.cos() * 8.0)
      pen.curve(
        point(hem.x * 0.1, 2),
        point(hem.x * 0.85, 8),
        hem,
        1.0 + angle.cos() * 6.0,
        look.colors.main,
      )
      pen.disc(hem, 4.0 + angle.cos() * 6.0, look.colors.trim)
    }
  }, turn: (count * pi).cos() * 6.0)

  draw_dancer_from_waist_up(pen, look, waist, point(0, -82), count)
}

fn draw_flag_bearer(pen: Pen, look: Look, count: F64) {
  pen.placed(
    point(-8, -58),
    () => {
      for row, color in [look.colors.main, look.colors.pale, look.colors.deep] {
        top = List.filled_by(9, i => on_flag(i, F64(row), count))
        bottom = List.filled_by(9, i => on_flag(8 - i, F64(row) + 1.05, count))
        pen.polygon(top + bottom, color)
      }

      pen.star(on_flag(4, 1.5, count), 17, 5, gold)
      pen.line([point(0, 0), point(0, -98)], 3, gold)
    },
    turn: (count * pi).cos() * -8.0 - 30.0,
  )
  draw_baiana(pen, look, count)
}

fn on_flag(column: Int, row: F64, count: F64) -> Point {
  along = F64(column)
  point(
    along * -7.5,
    row * 14.0 - 96.0 - along * 2.5 + (along * 0.8 - count * tau).sin() * along * 0.7,
  )
}
