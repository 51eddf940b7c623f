// The picture in a panel: a frozen pose, in the manner of an airline safety card.
import ../rules/point { Point, point }
import ../rules/procedure { Procedure }
import ../rules/school { School }
import ../rules/snapshot { Snapshot }
import ./arrow_art
import ./colors { ink, livery, white }
import ./figure
import ./floats
import ./flourishes
import ./pen { Pen }

pub const width = 200.0
pub const height = 150.0
const ground = 138.0
const wall = "#dcebf2"

// Where his feet go in the picture, and how large he is.
pub data Framing { feet: Point, scale: F64 }

pub fn draw(pen: Pen, procedure: Procedure, shot: Snapshot) {
  pen.box(point(0, 0), width, height, if procedure == :unison { "#ffeeb3" } else { wall })
  pen.box(point(0, ground - 6.0), width, height - ground + 6.0, "#b7cfdc")
  match procedure {
    :nosing => draw_collision(pen, shot)
    :wave_on | :send_back => draw_signs(pen, shot)
    else => draw_sound_waves(pen, shot)
  }

  Framing { feet, scale } = framing(procedure, shot)
  pen.placed(feet, () => {
    if procedure == :unison { flourishes.draw_regalia(pen, shot.pose, 0.75) }
    figure.draw(pen, shot.pose, shot.nerves)
    for arrow in arrow_art.laid_out(shot) { arrow_art.draw(pen, arrow) }
  }, scale: scale)
}

// Fits the whole pose and its arrows into the picture, or into the inset of a collision.
pub fn framing(procedure: Procedure, shot: Snapshot) -> Framing {
  room = if procedure == :nosing { point(68, 56) } else { point(width, ground) }
  pose = shot.pose
  arrows = arrow_art.laid_out(shot)
  plume = pose.chest.toward(pose.head, if procedure == :unison { 2.6 } else { 2.0 })
  var left = 0.0, right = 0.0, top = 0.0
  for at in pose.points()
      + [plume]
      + arrows.flat_map(arrow => [arrow.from, arrow.through, arrow.to]) {
    left = min(left, at.x - 28.0)
    right = max(right, at.x + 28.0)
    top = min(top, at.y - 28.0)
  }

  scale = min(0.6, min(room.x / (right - left), room.y / -top))
  Framing { feet: point(room.x / 2.0 - (left + right) / 2.0 * scale, ground), scale }
}

// The floats fill the picture, and he appears in an inset.
fn draw_collision(pen: Pen, shot: Snapshot) {
  scale = 0.42
  left = 160.0 - shot.traffic.position(:pineapple) * scale
  pen.placed(
    point(left, ground - 4.0),
    () => floats.draw(pen, shot.traffic, _ => 0.5),
    scale: scale,
  )

  pen.disc(point(34, 113), 36, white)
  pen.ring(point(34, 113), 36, 1.5, ink)
}

fn edge_of(school: School) -> F64 { width / 2.0 - school.facing * width / 2.0 }

fn draw_signs(pen: Pen, shot: Snapshot) {
  for school in School.all {
    pen.placed(point(edge_of(school), ground - 3.0), () => {
      pen.placed(point(22, 0), () => floats.draw_one(pen, shot.traffic, school, 0.5), scale: 0.17)
      pen.placed(
        point(24, -68),
        () => floats.draw_sign(pen, shot.traffic.truck(school).signal),
        scale: 0.75,
      )
    }, facing: school.facing)
  }
}

fn draw_sound_waves(pen: Pen, shot: Snapshot) {
  for school in School.all {
    if shot.nerves.count_held(school) == 0 { continue }
    source = point(edge_of(school) - school.facing * 8.0, 78)
    for radius in [15.0, 24.0, 33.0] {
      pen.faded(0.55, () => pen.ring(source, radius, 2.5, livery(school).main))
    }
  }
}
