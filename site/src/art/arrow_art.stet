// A panel's red arrows, and where they go so that they don't hide him.
import ../rules/anatomy { Part }
import ../rules/arrows { Arrow }
import ../rules/point { Point, point }
import ../rules/snapshot { Snapshot }
import ./colors { red, white }
import ./pen { Pen }

const clearance = 36.0

// Each arrow keeps the direction of its move, and slides out sideways until it's in the clear.
pub fn laid_out(shot: Snapshot) -> List<Arrow> {
  var obstacles = shot.pose.points() + Part.all.map(part => shot.pose.middle_of(part))
  var placed = List<Arrow>()
  for move in arrows.of(shot) {
    var arrow = tidied(move)
    outward = point(if move.to.x < shot.pose.waist.x { -4.0 } else { 4.0 }, 0)
    while is_crowded(arrow, obstacles) { arrow = shifted(arrow, outward) }
    obstacles.extend(points_along(arrow))
    placed.push(arrow)
  }

  placed
}

// Gives an arrow a standard length and a gentle bow to the side that the real path took, and lifts
// it clear of the ground.
fn tidied(move: Arrow) -> Arrow {
  ahead = (move.to - move.from).with_length(1)
  sideways = ahead.turned(90)
  detour = move.through - move.from
  bow = (detour.x * sideways.x + detour.y * sideways.y).clamp(-14.0, 14.0)
  half = ahead * (move.length() / 2.0).clamp(30.0, 46.0)
  middle = point(move.to.x, min(move.to.y, -half.y.abs() - 14.0))
  Arrow { from: middle - half, through: middle + sideways * bow, to: middle + half }
}

fn shifted(arrow: Arrow, step: Point) -> Arrow {
  Arrow { from: arrow.from + step, through: arrow.through + step, to: arrow.to + step }
}

fn points_along(arrow: Arrow) -> [Point; 5] {
  Arrow { from, through, to } = arrow
  [from, from.toward(through, 0.5), through, through.toward(to, 0.5), to]
}

fn is_crowded(arrow: Arrow, obstacles: [Point]) -> Bool {
  points_along(arrow).any(at => obstacles.any(other => at.distance_to(other) < clearance))
}

pub fn draw(pen: Pen, arrow: Arrow) {
  control = arrow.from.toward(arrow.to, 0.5).toward(arrow.through, 2.0)
  ahead = (arrow.to - control).with_length(22)
  neck = arrow.to - ahead
  head = [arrow.to, neck + ahead.turned(90) * 0.62, neck - ahead.turned(90) * 0.62]
  for (color, edge) in [(white, 3.5), (red, 0.5)] {
    pen.curve(arrow.from, control, neck, 9.0 + edge * 2.0, color)
    pen.padded(head, edge, color)
  }
}
