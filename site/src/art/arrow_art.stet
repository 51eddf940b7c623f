// A panel's red arrows, and where they go so that they don't hide him.
import ../rules/anatomy { Part }
import ../rules/arrows { Arrow }
import ../rules/point { Circle, Point, point, rising }
import ../rules/pose { Pose }
import ../rules/snapshot { Snapshot }
import ./colors { red, white }
import ./pen { Pen }

const clearance = 36.0
const head_length = 22.0

// The steps by which an arrow may get out of the way, shortest first. Any further, and it would
// seem to belong to another part of him.
const dodges =
  [point(0, 0)] + List.filled_by(10 * 16, i => rising(F64(i % 16) * 22.5) * F64(6 + i / 16 * 6))

// Each arrow keeps the direction of its move, and slides out sideways until it's in the clear.
pub fn laid_out(shot: Snapshot) -> List<Arrow> {
  var obstacles = points_of(shot.pose)
  var placed = List<Arrow>()
  for move in arrows.of(shot) {
    var arrow = tidied(move)
    outward = point(if move.to.x < shot.pose.waist.x { -4.0 } else { 4.0 }, 0)
    while is_crowded(arrow, obstacles) { arrow = shifted(arrow, outward) }
    obstacles.extend(points_along(arrow))
    placed.push(arrow)
  }

  placed
}

// Moves each arrow that has no room to the nearest place that has, without turning it, or returns
// none if there isn't one nearby.
pub fn fitted(arrows: [Arrow], pose: Pose, has_room: fn(Arrow) -> Bool) -> List<Arrow>? {
  claim if result is some(all) {
    all.size == arrows.size and every arrow in all { has_room(arrow) }
  }

  var obstacles = points_of(pose), placed = List<Arrow>()
  for arrow in arrows {
    dodge = try dodges.first_where(step => {
      moved = shifted(arrow, step)
      has_room(moved) and not is_crowded(moved, obstacles)
    })

    obstacles.extend(points_along(shifted(arrow, dodge)))
    placed.push(shifted(arrow, dodge))
  }

  placed
}

// Circles that cover an arrow.
pub fn cover(arrow: Arrow) -> List<Circle> {
  (control, neck) = shaft_of(arrow)
  [Circle { center: neck.toward(arrow.to, 0.3), radius: 19 }]
    + [0.0, 0.15, 0.3, 0.5, 0.7].map(along => {
      center = arrow.from.toward(control, along).toward(control.toward(neck, along), along)
      Circle { center, radius: 11 }
    })
}

fn points_of(pose: Pose) -> List<Point> {
  pose.points() + Part.all.map(part => pose.middle_of(part))
}

// Gives an arrow a standard length and a gentle bow to the side that the real path took, and lifts
// it clear of the ground.
fn tidied(move: Arrow) -> Arrow {
  ahead = (move.to - move.from).with_length(1)
  sideways = point(-ahead.y, ahead.x)
  detour = move.through - move.from
  bow = (detour.x * sideways.x + detour.y * sideways.y).clamp(-14.0, 14.0)
  half = ahead * (move.length() / 2.0).clamp(30.0, 46.0)
  middle = point(move.to.x, min(move.to.y, -half.y.abs() - 14.0))
  Arrow { from: middle - half, through: middle + sideways * bow, to: middle + half }
}

fn shifted(arrow: Arrow, step: Point) -> Arrow {
  Arrow { from: arrow.from + step, through: arrow.through + step, to: arrow.to + step }
}

fn points_along(arrow: Arrow) -> [Point; 5] {
  Arrow { from, through, to } = arrow
  [from, from.toward(through, 0.5), through, through.toward(to, 0.5), to]
}

fn is_crowded(arrow: Arrow, obstacles: [Point]) -> Bool {
  points_along(arrow).any(at => obstacles.any(other => at.distance_to(other) < clearance))
}

// The control point of the shaft's curve, and the point where it meets the head.
fn shaft_of(arrow: Arrow) -> (Point, Point) {
  control = arrow.from.toward(arrow.to, 0.5).toward(arrow.through, 2.0)
  (control, arrow.to - (arrow.to - control).with_length(head_length))
}

pub fn draw(pen: Pen, arrow: Arrow) {
  (control, neck) = shaft_of(arrow)
  ahead = arrow.to - neck
  head = [arrow.to, neck + ahead.turned(90) * 0.62, neck - ahead.turned(90) * 0.62]
  for (color, edge) in [(white, 3.5), (red, 0.5)] {
    pen.curve(arrow.from, control, neck, 9.0 + edge * 2.0, color)
    pen.padded(head, edge, color)
  }
}
