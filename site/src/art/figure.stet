// The warden, as he's drawn both in the street and on the card. A part that a school holds wears
// that school's colors. His face never changes.
import ../rules/anatomy { Limb, Part }
import ../rules/nerves { Nerves }
import ../rules/point { Circle, Point, point, rising }
import ../rules/pose { Bones, Pose, is_about_him }
import ./colors { gold, ink, livery, paper, white }
import ./pen { Pen }

const shirt = "#cfdcee"
const trousers = "#8494b8"
const vest = "#ff7a1f"
const skin = "#d39a6c"
const outline = 2.5
const halo = outline + 5.0

const seat = [point(-9, -30), point(9, -30), point(14, 2), point(-14, 2)]
const torso = [point(-18, -1), point(18, -1), point(11, 38), point(-11, 38)]
const crown = [point(-14, -14), point(-21, -24), point(0, -29), point(21, -24), point(14, -14)]

// These allow for his cap, and for the toe of a shoe.
const head_radius = 31.0
const flesh_radius = 23.0

// No plume gets this far from his waist.
const plume_reach = 150.0

// Draws him standing on the origin, with his feathers behind any `signs` that are already there.
pub fn draw(pen: Pen, pose: Pose, nerves: Nerves, signs: [Circle] = []) {
  near = signs.filter(sign => sign.center.distance_to(pose.waist) < sign.radius + plume_reach)
  pen.around(near, () => draw_collar(pen, pose, nerves))
  for leg in [Limb.left_leg, Limb.right_leg] { draw_leg(pen, pose, nerves, leg) }
  pen.around(near, () => draw_skirt(pen, pose, nerves))
  draw_hips(pen, pose, nerves)
  pen.line([pose.chest, pose.head], 11.0 + outline * 2.0, ink)
  pen.line([pose.chest, pose.head], 11, skin)
  draw_vest(pen, pose, nerves)
  pen.around(near, () => draw_crest(pen, pose, nerves))
  pen.placed(pose.head, () => draw_head(pen), turn: lean(pose.chest, pose.head))
  for arm in [Limb.left_arm, Limb.right_arm] { draw_arm(pen, pose, nerves, arm) }
}

// A pale edge to draw behind him, since he wears the same colors as whoever he stands among.
pub fn draw_halo(pen: Pen, pose: Pose) {
  for limb in Limb.all {
    bones = pose.limb(limb)
    for (_, end, control) in halves_of(limb, bones) {
      pen.curve(end, control, bones.joint, 17.0 + halo * 2.0, paper)
    }

    if limb.root == :hips {
      pen.placed(
        bones.tip,
        () => pen.padded(shoe_of(limb), 5.0 + halo, paper),
        turn: lean(bones.tip, bones.joint),
      )
    } else {
      pen.disc(bones.tip + (bones.tip - bones.joint).with_length(3), 12.0 + halo, paper)
    }
  }

  pen.placed(
    pose.pelvis,
    () => pen.padded(seat, 7.0 + halo, paper),
    turn: lean(pose.pelvis, pose.waist),
  )
  pen.placed(
    pose.chest,
    () => pen.padded(torso, 7.0 + halo, paper),
    turn: lean(pose.waist, pose.chest),
  )
  pen.placed(pose.head, () => {
    pen.oval(point(0, 1), 16.0 + halo, 19.0 + halo, paper)
    pen.padded(crown, 2.0 + halo, paper)
  }, turn: lean(pose.chest, pose.head))
}

// Circles that cover all of him but his feathers.
pub fn cover(pose: Pose) -> List<Circle> {
  claim if pose.is_within_reach() {
    every circle in result { is_near_feet(circle) }
  }

  body = pose.points() + Part.all.map(part => pose.middle_of(part))
  prove if pose.is_within_reach() {
    every at in body { is_about_him(at) }
  }

  [head_circle(pose)] + body.map(center => Circle { center, radius: flesh_radius })
}

fn head_circle(pose: Pose) -> Circle {
  claim if pose.is_within_reach() { is_near_feet(result) }

  prove if pose.is_within_reach() { is_about_him(pose.head) and is_about_him(pose.chest) }
  Circle { center: pose.head + (pose.head - pose.chest).with_length(8), radius: head_radius }
}

pub spec fn is_near_feet(circle: Circle) -> Bool {
  circle.center.is_inside(400.0) and circle.center.y <= 50.0 and 0.0 <= circle.radius <= head_radius
}

fn cloth(nerves: Nerves, part: Part, uniform: Str) -> Text {
  if nerves.owner(part) is some(school) { livery(school).main } else { uniform }
}

// How far the line from `bottom` to `top` leans to the right, in degrees.
fn lean(bottom: Point, top: Point) -> F64 {
  (top.x - bottom.x).atan2(bottom.y - top.y).to_degrees()
}

fn draw_outlined(pen: Pen, corners: [Point], padding: F64, color: Str) {
  pen.padded(corners, padding + outline, ink)
  pen.padded(corners, padding, color)
}

fn shoe_of(leg: Limb) -> [Point; 3] {
  [point(0, -2), point(15.0 * leg.outward, 3), point(-2.0 * leg.outward, 3)]
}

fn draw_leg(pen: Pen, pose: Pose, nerves: Nerves, leg: Limb) {
  bones = pose.limb(leg)
  draw_limb(pen, pose, nerves, leg, 17, trousers)
  pen.placed(
    bones.tip,
    () => draw_outlined(pen, shoe_of(leg), 5, white),
    turn: lean(bones.tip, bones.joint),
  )
}

fn draw_arm(pen: Pen, pose: Pose, nerves: Nerves, arm: Limb) {
  bones = pose.limb(arm)
  draw_limb(pen, pose, nerves, arm, 14, shirt)
  pen.placed(bones.tip, () => draw_glove(pen, arm.outward), turn: lean(bones.joint, bones.tip))
}

fn draw_glove(pen: Pen, outward: F64) {
  for (color, extra) in [(ink, outline), (white, 0.0)] {
    pen.oval(point(0, -4), 8.0 + extra, 11.0 + extra, color)
    pen.line([point(0, 1), point(-11.0 * outward, -3)], 6.0 + extra * 2.0, color)
  }
}

// Each half's part, its end and the control point of its curve. The bones bow a little, so that the
// limb looks rubbery and still passes through its joint.
fn halves_of(limb: Limb, bones: Bones) -> [(Part, Point, Point); 2] {
  bow = (bones.tip - bones.root) * 0.16
  [(limb.inner, bones.root, bones.joint - bow), (limb.outer, bones.tip, bones.joint + bow)]
}

fn draw_limb(pen: Pen, pose: Pose, nerves: Nerves, limb: Limb, width: F64, uniform: Str) {
  bones = pose.limb(limb)
  halves = halves_of(limb, bones)
  for (_, end, control) in halves {
    pen.curve(end, control, bones.joint, width + outline * 2.0, ink)
  }

  for (part, end, control) in halves {
    pen.curve(end, control, bones.joint, width, cloth(nerves, part, uniform))
    if nerves.owner(part) is some(school) {
      middle = control.toward(end.toward(bones.joint, 0.5), 0.5)
      pen.placed(
        middle,
        () => draw_ruffle(pen, width, livery(school).trim),
        turn: lean(end, bones.joint),
      )
    }
  }
}

fn draw_ruffle(pen: Pen, width: F64, trim: Str) {
  for i in -1..=1 { pen.disc(point(F64(i) * width * 0.52, 0), 6.5, ink) }
  for i in -1..=1 { pen.disc(point(F64(i) * width * 0.52, 0), 4.8, trim) }
}

fn draw_skirt(pen: Pen, pose: Pose, nerves: Nerves) {
  school = nerves.owner(:hips) else return
  pen.placed(pose.pelvis, () => {
    for i in -4..=4 {
      root = point(F64(i) * 3.5, -8)
      draw_plume(pen, root, root - rising(F64(i) * -14.0) * 44.0, livery(school).trim)
    }
  }, turn: lean(pose.pelvis, pose.waist))
}

fn draw_hips(pen: Pen, pose: Pose, nerves: Nerves) {
  pen.placed(pose.pelvis, () => {
    draw_outlined(pen, seat, 7, cloth(nerves, :hips, trousers))
  }, turn: lean(pose.pelvis, pose.waist))
}

fn draw_vest(pen: Pen, pose: Pose, nerves: Nerves) {
  pen.placed(pose.chest, () => {
    draw_outlined(pen, torso, 7, cloth(nerves, :shoulders, vest))
    for side in [-1.0, 1.0] {
      pen.line([point(side * 12.0, -5), point(side * 9.0, 27)], 5, white)
    }

    pen.box(point(-19, 25), 38, 6, white)
    pen.polygon([point(-8, -8), point(8, -8), point(0, 12)], shirt)
    pen.polygon([point(0, -8), point(3.5, 11), point(0, 17), point(-3.5, 11)], ink)
    pen.box(point(-19, 39), 38, 8, ink, rounding: 3)
    pen.box(point(-4, 40), 8, 6, gold)
  }, turn: lean(pose.waist, pose.chest))
}

fn draw_collar(pen: Pen, pose: Pose, nerves: Nerves) {
  school = nerves.owner(:shoulders) else return
  for i in -4..=4 {
    tip = pose.chest + rising(lean(pose.waist, pose.chest) + F64(i) * 19.0) * 62.0
    draw_plume(
      pen,
      pose.chest,
      tip,
      if i % 2 == 0 { livery(school).main } else { livery(school).trim },
    )
  }
}

fn draw_plume(pen: Pen, root: Point, tip: Point, color: Str) {
  pen.feather(root, tip + (tip - root).with_length(3), 15, ink)
  pen.feather(root, tip, 11, color)
}

fn draw_crest(pen: Pen, pose: Pose, nerves: Nerves) {
  school = nerves.owner(:head) else return
  pen.placed(pose.head, () => {
    root = point(0, -20)
    for angle in [-26.0, 26.0, 0.0] {
      draw_plume(pen, root, root + rising(angle) * 38.0, livery(school).main)
    }
  }, turn: lean(pose.chest, pose.head))
}

fn draw_head(pen: Pen) {
  pen.oval(point(0, 1), 16.0 + outline, 19.0 + outline, ink)
  pen.oval(point(0, 1), 16, 19, skin)
  for side in [-1.0, 1.0] {
    pen.line([point(side * 3.8, -0.5), point(side * 10.5, -0.5)], 1.7, ink)
    pen.disc(point(side * 7.0, 1), 1.9, ink)
  }

  pen.shape("M0 7Q8 5 12 14Q5 14 0 11Q-5 14 -12 14Q-8 5 0 7Z", ink)
  pen.oval(point(0, 5), 3, 3.6, "#b97c50")
  draw_cap(pen)
}

fn draw_cap(pen: Pen) {
  draw_outlined(pen, crown, 2, white)
  pen.shape("M-18 -15H18L20 -8Q0 -1 -20 -8Z", ink)
  pen.disc(point(0, -19), 4, gold)
}
