// The intersection at dusk. Its colors are kept low, so that the parade stands out.
import ../rules/point { Point, point }
import ../rules/rhythm { Rhythm }
import ../rules/school { School }
import ../rules/street
import ./colors { livery, road }
import ./pen { Pen }

const horizon = 222.0
const paint = "#64639a"
const sky: List<Text> = ["#26225a", "#322869", "#432e78", "#5d3583", "#803f88", "#a84d86"]
const walls: List<Text> = ["#4c4389", "#5a4690", "#41478a", "#63498c"]

pub fn draw(pen: Pen) {
  for i, color in sky { pen.box(point(0, F64(i) * 34.0), street.width, 60, color) }
  for i in 0..30 {
    pen.disc(point(F64(i * 317 % 1000), F64(i * i * 7 % 80)), 1.1, "#a59fdc")
  }

  pen.disc(point(545, 188), 34, "#f08f7a")
  pen.shape("M340 224Q400 150 425 120Q455 85 478 150Q490 195 530 196Q600 150 680 224Z", "#372f72")
  for i in 0..5 {
    draw_house(pen, F64(i) * 82.0, i)
    draw_house(pen, 590.0 + F64(i) * 82.0, i + 6)
  }

  draw_road(pen)
  draw_bunting(pen, point(0, 8), point(500, 0), :parrot)
  draw_bunting(pen, point(500, 0), point(1000, 8), :pineapple)
}

fn draw_house(pen: Pen, left: F64, number: Int) {
  top = 88.0 + F64(number * 23 % 50)
  wall = walls[number % walls.size]
  pen.box(point(left, top), 82, horizon - top, wall)
  pen.box(point(left - 2.0, top), 86, 5, "#6f62a8")
  if number % 2 == 0 {
    pen.polygon(
      [point(left + 14.0, top), point(left + 41.0, top - 17.0), point(left + 68.0, top)],
      wall,
    )
  }

  for i in 0..6 {
    corner = point(left + 12.0 + F64(i % 3) * 23.0, top + 15.0 + F64(i / 3) * 36.0)
    pen.box(corner, 12, 22, if (i + number * 3) % 4 == 0 { "#d9a273" } else { "#302b68" })
  }
}

fn draw_road(pen: Pen) {
  pen.box(point(0, horizon), street.width, street.height - horizon, road)
  for facing in [-1.0, 1.0] {
    pen.placed(point(street.middle.x, 0), () => draw_half_of_road(pen), facing: facing)
  }
}

fn draw_half_of_road(pen: Pen) {
  pen.shape("M88 222H500V250H130Q100 250 88 222Z", "#7a73ac")
  for i in 0..10 {
    start = point(112.0 + F64(i) * 40.0, 235)
    pen.curve(start, start + point(10, -11), start + point(20, 0), 5, "#4c4782")
    pen.curve(start + point(20, 0), start + point(30, 11), start + point(40, 0), 5, "#4c4782")
  }

  // The zebra crossing widens toward the viewer.
  for i in 0..7 {
    top = 322.0 + F64(i) * (30.0 + F64(i) * 1.6)
    bottom = top + 14.0 + F64(i) * 1.8
    corners = [(0.42, top), (0.58, top), (0.58, bottom), (0.42, bottom)]
    pen.polygon(corners.map(((slope, y)) => point(slope * y, y)), "#4d4c80")
  }
}

fn draw_bunting(pen: Pen, from: Point, to: Point, school: School) {
  knots = List.filled_by(21, i => {
    along = F64(i) / 20.0
    from.toward(to, along) + point(0, 130.0 * along * (1.0 - along))
  })

  pen.line(knots, 1.2, paint)
  for i in 1..knots.size {
    tip = knots[i - 1].toward(knots[i], 0.5) + point(0, 16)
    color = if i % 2 == 0 { livery(school).deep } else { "#7a73ac" }
    pen.polygon(
      [knots[i - 1].toward(knots[i], 0.15), tip, knots[i].toward(knots[i - 1], 0.15)],
      color,
    )
  }
}

// Each school's color creeps round its own side of the roundel as the tempos come together.
pub fn draw_roundel(pen: Pen, rhythm: Rhythm, is_occupied: Bool) {
  radius = street.roundel_radius
  pen.oval(street.middle, radius.x, radius.y, if is_occupied { "#55549a" } else { "#44437a" })
  pen.hoop(street.middle, radius, 7, "#8382b8")
  pen.label("WARDEN ONLY", street.middle + point(0, 42), 17, "#a3a2d2")
  if rhythm.percent_agreed() == 0 { return }
  for school in School.all {
    pen.placed(street.middle, () => {
      fraction = F64(rhythm.percent_agreed()) / 200.0
      pen.hoop(point(0, 0), radius, 9, livery(school).main, fraction: fraction)
    }, facing: -school.facing)
  }
}
