// The floats. Each is drawn facing right, with the ground beneath its middle at the origin.
// Their signs are in signs.stet.
import math { pi }
import ../rules/point { Point, point, rising }
import ../rules/school { School }
import ../rules/traffic { Traffic, Truck }
import ./colors { Livery, gold, ink, livery, shadow, white }
import ./pen { Pen }

pub const deck_y = -58.0
const splash_ticks = 110
const leaf_greens: List<Text> = ["#1f9d55", "#55cf5f"]

// How far a float's own lane is in front of the shared one, and how large it looks there.
table own_lane(school: School) -> (F64, F64) {
  :parrot    => (-32.0, 0.86)
  :pineapple => (20.0, 1.0)
}

// The ground beneath a float's middle, measured from the shared lane, and how large it's drawn.
pub fn placing(traffic: Traffic, school: School) -> (Point, F64) {
  (depth, scale) = own_lane(school)
  ground = point(traffic.position(school), depth * traffic.separation())
  (ground, 1.0 + (scale - 1.0) * traffic.separation())
}

// Has `draw_float` draw each float where it is, about the lane y = 0, and adds any splash over
// them.
pub fn draw_in_lanes(pen: Pen, traffic: Traffic, draw_float: fn(School)) {
  for school in School.all {
    (ground, scale) = placing(traffic, school)
    pen.placed(ground, () => draw_float(school), scale: scale, facing: school.facing)
  }

  draw_splash(pen, traffic)
}

// `count` is in beats, and moves wings and leaves.
pub fn draw(pen: Pen, traffic: Traffic, school: School, count: F64) {
  truck = traffic.truck(school)
  swing = (count * pi).cos()
  pen.placed(
    point(0, deck_y),
    () => draw_figure(pen, school, swing, traffic.is_nosing),
    turn: truck.sway,
  )
  draw_truck(pen, truck, livery(school))
}

fn draw_truck(pen: Pen, truck: Truck, colors: Livery) {
  pen.oval(point(0, 0), 135, 8, shadow)
  for x in [-78.0, 78.0] {
    pen.disc(point(x, -14), 15, ink)
    pen.placed(
      point(x, -14),
      () => pen.star(point(0, 0), 11, 5, gold),
      turn: F64(truck.progress) * 0.038,
    )
  }

  draw_driver(pen, colors)
  pen.box(point(-120, -60), 240, 38, colors.deep)
  for i in 0..10 {
    x = F64(i) * 24.0 - 108.0
    pen.disc(point(x, -25), 12, colors.deep)
    pen.disc(point(x, -54), 12, colors.main)
    pen.disc(point(x, -27), 3.5, colors.trim)
  }

  pen.line([point(-120, -62), point(120, -62)], 10, colors.trim)
}

fn draw_driver(pen: Pen, colors: Livery) {
  pen.oval(point(100, -64), 12, 13, colors.pale)
  pen.disc(point(101, -84), 8.5, "#a9693f")
  pen.disc(point(105, -83), 1.5, ink)
  pen.shape("M92 -87Q100 -102 109 -89L116 -87Z", colors.main)
}

fn draw_figure(pen: Pen, school: School, swing: F64, is_nosing: Bool) {
  match school {
    :parrot => draw_parrot(pen, swing, is_nosing)
    :pineapple => draw_pineapple(pen, swing, is_nosing)
  }
}

fn draw_parrot(pen: Pen, swing: F64, is_nosing: Bool) {
  colors = livery(:parrot)
  plumage: List<Text> = ["#2b8cf0", colors.trim, colors.main, gold, "#2b8cf0"]
  for i, color in plumage {
    pen.feather(
      point(0, -48),
      point(0, -48) + rising(F64(i) * 9.0 - 94.0 + swing * 3.0) * 185.0,
      28,
      color,
    )
  }

  for x in [18.0, 46.0] {
    pen.line([point(x, -40), point(x - 5.0, -12), point(x + 12.0, -12)], 8, gold)
  }

  pen.oval(point(42, -78), 82, 47, colors.main, turn: -32)
  pen.oval(point(66, -66), 54, 25, colors.trim, turn: -40)
  pen.placed(point(58, -104), () => {
    for i, color in plumage {
      pen.feather(point(0, 0), rising(F64(i) * 12.0 - 122.0) * (105.0 + F64(i) * 9.0), 26, color)
    }

    for i in 0..4 {
      pen.feather(point(14, 0), rising(F64(i) * 17.0 - 122.0) * 74.0, 24, colors.deep)
    }
  }, turn: 12.0 + swing * 16.0)

  pen.placed(point(118, -128), () => draw_parrot_head(pen, colors, is_nosing))
}

// The parrot is half asleep until it hits something.
fn draw_parrot_head(pen: Pen, colors: Livery, is_nosing: Bool) {
  for i in 0..4 {
    angle = F64(i) * (if is_nosing { 26.0 } else { 14.0 }) - 70.0
    pen.feather(
      point(0, -10),
      rising(angle) * 88.0,
      17,
      if i % 2 == 0 { gold } else { colors.trim },
    )
  }

  pen.disc(point(0, 0), 42, colors.main)
  pen.shape("M30 10L72 14Q62 42 28 32Z", "#d9541e")
  pen.shape("M30 -25Q104 -30 100 40Q76 10 28 16Q38 -4 30 -25Z", "#ff8f2b")
  pen.disc(point(8, -8), 19, white)
  pen.disc(point(13, -5), if is_nosing { 4.0 } else { 8.0 }, ink)
  if not is_nosing { pen.shape("M-12 -7A20 20 0 1 1 28 -7Z", colors.deep) }
}

fn draw_pineapple(pen: Pen, swing: F64, is_nosing: Bool) {
  for i in [-4, 4, -3, 3, -2, 2, -1, 1, 0] {
    tip = rising(F64(i) * (16.0 + swing * 2.0)) * (98.0 - F64(i.abs()) * 5.0)
    pen.feather(point(0, -140), point(0, -140) + tip, 21, leaf_greens[i.abs() % 2])
  }

  pen.oval(point(0, -82), 74, 82, "#f59a1c")
  for row in -4..=4 {
    for column in -4..=4 {
      scale = point(F64(column) * 15.5, F64(row) * 17.0)
      if (row + column) % 2 != 0 or point(scale.x / 66.0, scale.y / 72.0).length() > 1.0 {
        continue
      }

      pen.star(scale + point(0, -82), 14, 2, gold, waist: 0.88)
      pen.disc(scale + point(0, -82), 2.2, livery(:pineapple).main)
    }
  }

  pen.placed(point(14, -98), () => draw_pineapple_face(pen, is_nosing))
}

// The pineapple keeps its cool until it's hit.
fn draw_pineapple_face(pen: Pen, is_nosing: Bool) {
  colors = livery(:pineapple)
  if is_nosing {
    for x in [-21.0, 21.0] {
      pen.disc(point(x, 2), 15, white)
      pen.disc(point(x + 7.0, 1), 5, ink)
    }

    pen.oval(point(2, 42), 13, 18, colors.deep)
  } else {
    pen.shape("M-26 30H28Q22 56 1 56Q-20 56 -26 30Z", colors.deep)
    pen.shape("M-21 33H23L20 41H-18Z", white)
  }

  pen.placed(
    point(0, if is_nosing { -38.0 } else { 0.0 }),
    () => {
      pen.line([point(-56, -8), point(48, -8)], 5, colors.main)
      for x in [-22.0, 22.0] {
        pen.oval(point(x, 0), 21, 18, colors.main)
        pen.oval(point(x, 0), 16.5, 13.5, ink)
        pen.line([point(x - 8.0, 2), point(x - 1.0, -6)], 3, white)
      }
    },
    turn: if is_nosing { -14.0 } else { 0.0 },
  )
}

fn draw_splash(pen: Pen, traffic: Traffic) {
  ticks = traffic.ticks_since_bump else return
  if ticks >= splash_ticks { return }
  progress = F64(ticks) / F64(splash_ticks)
  wound = point(traffic.position(:pineapple) - 70.0, -178)
  if progress < 0.3 { pen.star(wound, 34.0 + progress * 90.0, 9, white) }
  for i in 0..18 {
    flight = rising(F64(i * 47 % 170) - 85.0) * F64(130 + i * i * 29 % 170) * progress
    pen.disc(wound + flight + point(0, 260.0 * progress * progress), 9.0 * (1.0 - progress), gold)
  }
}
