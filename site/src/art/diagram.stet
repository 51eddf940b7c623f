// The picture in a panel: a frozen pose, in the manner of an airline safety card.
import ../rules/arrows { Arrow }
import ../rules/point { Circle, Point, point }
import ../rules/pose { Pose }
import ../rules/procedure { Procedure }
import ../rules/school { School }
import ../rules/snapshot { Snapshot }
import ./arrow_art
import ./colors { ink, livery, white }
import ./figure
import ./floats
import ./flourishes
import ./pen { Pen }
import ./signs

part proofs/diagram

pub const width = 200.0
pub const height = 150.0
const ground = 138.0
const wall = "#dcebf2"

// What will be laid over the picture.
pub type Labels = unlabeled | number | number_and_revision

// A disc, or a pill whose ends are `stretch` to either side, that he and his arrows keep out of.
data Patch { center: Point, radius: F64, stretch: F64 = 0.0 }

// style.css and poster.stet put the labels inside these. The number is as dark as his outline, and
// would seem to sit on him without a gap round it.
const number_patch = Patch { center: point(19.5, 19.5), radius: 20 }
const revision_patch = Patch { center: point(168.5, 15), radius: 10, stretch: 15 }

// These cover the little floats in panels 7 and 8, however they sway. He may be in front of one,
// but no arrow may.
const small_float_patches = [
  Patch { center: point(17, 135), radius: 16, stretch: 7 },
  Patch { center: point(186, 135), radius: 18 },
]

// The steps to either side by which he may make room, shortest first.
const sidesteps = List.filled_by(41, i => i * 2 - 40).sorted_by(step => step.abs())

// Where his feet go in the picture, how large he is, and where his arrows are from his feet.
pub data Framing { feet: Point, scale: F64, arrows: List<Arrow> }

pub fn draw(pen: Pen, procedure: Procedure, shot: Snapshot, labels: Labels) {
  pen.box(point(0, 0), width, height, if procedure == :unison { "#ffeeb3" } else { wall })
  pen.box(point(0, ground - 6.0), width, height - ground + 6.0, "#b7cfdc")
  match procedure {
    :nosing => draw_collision(pen, shot)
    :wave_on | :send_back => draw_small_floats(pen, shot)
    else => draw_sound_waves(pen, shot)
  }

  Framing { feet, scale, arrows } = framing(procedure, shot, labels)
  pen.placed(feet, () => {
    if procedure == :unison { flourishes.draw_regalia(pen, shot.pose, 0.75) }
    figure.draw(pen, shot.pose, shot.nerves)
    for arrow in arrows { arrow_art.draw(pen, arrow) }
  }, scale: scale)

  // The framing leaves out his feathers, which go behind the large signs.
  if is_about_signals(procedure) { draw_large_signs(pen, shot) }
}

// Keeps him and his arrows clear of the labels and the large signs, and the arrows off the little
// floats. The arrows give way first, then he steps aside, and he shrinks only if neither makes
// room.
pub fn framing(procedure: Procedure, shot: Snapshot, labels: Labels) -> Framing {
  claim never panics
  claim if shot.pose.is_within_reach() { result.is_clear(shot.pose, patches_in(procedure, labels)) }
  claim if procedure is :wave_on | :send_back { result.has_arrows_off(small_float_patches) }

  patches = patches_in(procedure, labels)
  floats_in_view: [Patch] = if is_about_signals(procedure) { small_float_patches } else { [] }
  full = full_framing(procedure, shot)
  cover = figure.cover(shot.pose)
  for percent in reverse 1..=100 {
    scale = full.scale * F64(percent) / 100.0
    for sidestep in sidesteps {
      room = Room { feet: full.feet + point(F64(sidestep), 0), scale, patches }
      if not room.holds_all(cover) { continue }
      road = Room { ..room, patches: floats_in_view }
      fitted = arrow_art.fitted(full.arrows, shot.pose, arrow => {
        circles = arrow_art.cover(arrow)
        room.holds_all(circles) and road.holds_all(circles)
      })

      if fitted is some(arrows) { return Framing { feet: room.feet, scale, arrows } }
    }
  }

  // No pose is known to get this far. Nothing covers the middle of the ground, so any fits there.
  last_resort(shot.pose, patches)
}

// Whether he and his arrows are wholly in the picture, and on no patch.
spec fn Framing.is_clear(self, pose: Pose, patches: [Patch]) -> Bool {
  room = Room { feet: @feet, scale: @scale, patches }
  room.holds_all(figure.cover(pose))
    and every arrow in @arrows { room.holds_all(arrow_art.cover(arrow)) }
}

spec fn Framing.has_arrows_off(self, patches: [Patch]) -> Bool {
  room = Room { feet: @feet, scale: @scale, patches }
  every arrow in @arrows { room.holds_all(arrow_art.cover(arrow)) }
}

fn last_resort(pose: Pose, patches: [Patch]) -> Framing {
  claim result.arrows.is_empty()
  claim if pose.is_within_reach() and (every patch in patches { patch.is_high() }) {
    result.is_clear(pose, patches)
  }

  spec room = Room { feet: point(width / 2.0, ground), scale: 0.1, patches }
  prove every circle in figure.cover(pose) {
    if figure.is_near_feet(circle) and (every patch in patches { patch.is_high() }) {
      room.holds(circle)
    }
  } by {
    middle_is_clear(room, circle)
  }

  Framing { feet: point(width / 2.0, ground), scale: 0.1, arrows: [] }
}

fn patches_in(procedure: Procedure, labels: Labels) -> List<Patch> {
  claim every patch in result { patch.is_high() }

  var patches = List<Patch>()
  if labels != :unlabeled { patches.push(number_patch) }
  if labels == :number_and_revision { patches.push(revision_patch) }
  if is_about_signals(procedure) { patches.append(School.all.map(sign_patch)) }
  patches
}

// The picture as he finds it, when he's at this place and size.
data Room { feet: Point, scale: F64, patches: [Patch] }

fn Room.holds_all(self, circles: [Circle]) -> Bool { circles.all(circle => @holds(circle)) }

// Whether a circle that's measured from his feet is wholly in the picture, and on no patch.
fn Room.holds(self, circle: Circle) -> Bool {
  (center, radius) = (@feet + circle.center * @scale, circle.radius * @scale)
  radius <= center.x <= width - radius
    and radius <= center.y <= height - radius
    and @patches.all(patch => patch.distance_to(center) >= radius)
}

fn Patch.distance_to(self, at: Point) -> F64 {
  offset = at - @center
  point(max(offset.x.abs() - @stretch, 0.0), offset.y).length() - @radius
}

// Fits the whole pose and its arrows into the picture, or into the inset of a collision.
fn full_framing(procedure: Procedure, shot: Snapshot) -> Framing {
  room = if procedure == :nosing { point(104, 92) } else { point(width, ground) }
  pose = shot.pose
  arrows = arrow_art.laid_out(shot)
  plume = pose.chest.toward(pose.head, if procedure == :unison { 2.6 } else { 2.0 })
  var left = 0.0, right = 0.0, top = 0.0
  for at in pose.points()
      + [plume]
      + arrows.flat_map(arrow => [arrow.from, arrow.through, arrow.to]) {
    left = min(left, at.x - 28.0)
    right = max(right, at.x + 28.0)
    top = min(top, at.y - 28.0)
  }

  scale = min(0.6, min(room.x / (right - left), room.y / -top))
  Framing { feet: point(room.x / 2.0 - (left + right) / 2.0 * scale, ground), scale, arrows }
}

// The floats meet on the right, and he appears in an inset on the left.
fn draw_collision(pen: Pen, shot: Snapshot) {
  scale = 0.31
  left = 175.0 - shot.traffic.position(:pineapple) * scale
  pen.placed(
    point(left, ground - 4.0),
    () => floats.draw_in_lanes(pen, shot.traffic, school => draw_float(pen, shot, school)),
    scale: scale,
  )

  pen.box(point(-20, 41.5), 125.5, 130, ink, rounding: 15.5)
  pen.box(point(-20, 43), 124, 130, white, rounding: 14)
}

fn edge_of(school: School) -> F64 { width / 2.0 - school.facing * width / 2.0 }

// Panels 7 and 8 have a little float in each lower corner, and a large sign above it.
fn is_about_signals(procedure: Procedure) -> Bool { procedure is :wave_on | :send_back }

fn sign_patch(school: School) -> Patch {
  Patch { center: point(edge_of(school) + school.facing * 24.0, 67), radius: 15 }
}

fn draw_small_floats(pen: Pen, shot: Snapshot) {
  for school in School.all {
    pen.placed(point(edge_of(school), ground + 11.0), () => {
      pen.placed(point(14, 0), () => draw_float(pen, shot, school), scale: 0.11)
    }, facing: school.facing)
  }
}

// On the card a float is frozen between beats, and has its sign on its side.
fn draw_float(pen: Pen, shot: Snapshot, school: School) {
  floats.draw(pen, shot.traffic, school, 0.5)
  signs.draw_on_side(pen, shot.traffic, school)
}

fn draw_large_signs(pen: Pen, shot: Snapshot) {
  for school in School.all {
    patch = sign_patch(school)
    signs.draw_large(pen, shot.traffic, school, Circle {
      center: patch.center,
      radius: patch.radius,
    })
  }
}

fn draw_sound_waves(pen: Pen, shot: Snapshot) {
  for school in School.all {
    if shot.nerves.count_held(school) == 0 { continue }
    source = point(edge_of(school) - school.facing * 8.0, 78)
    for radius in [15.0, 24.0, 33.0] {
      pen.faded(0.55, () => pen.ring(source, radius, 2.5, livery(school).main))
    }
  }
}
