// A model of what's painted, as small dabs that follow each outline.
import ../rules/anatomy { Limb }
import ../rules/arrows { Arrow }
import ../rules/point { Point, point }
import ../rules/pose { Bones, Pose }
import ../rules/procedure { Procedure }
import ../rules/snapshot { Snapshot }
import ./diagram { Labels }

// The top left corner and the size of the part of a panel's picture that each label may cover.
pub const number_area = (point(4, 4), point(31, 31))
pub const revision_area = (point(143.5, 5), point(50, 20))

pub data Dab { at: Point, radius: F64 }

// All of him but his feathers.
pub fn flesh(pose: Pose) -> List<Dab> {
  cap = [point(-14, -14), point(-21, -24), point(0, -29), point(21, -24), point(14, -14)]
  head = filled(cap, 4.5) + filled([point(0, -2), point(0, 4)], 18.5)
  vest = filled([point(-18, -1), point(18, -1), point(11, 38), point(-11, 38)], 9.5)
  seat = filled([point(-9, -30), point(9, -30), point(14, 2), point(-14, 2)], 9.5)
  worn(head, pose.head, pose.head - pose.chest)
    + filled([pose.chest, pose.head], 8)
    + worn(vest, pose.chest, pose.chest - pose.waist)
    + worn(seat, pose.pelvis, pose.waist - pose.pelvis)
    + Limb.all.flat_map(limb => limb_flesh(limb, pose.limb(limb)))
}

fn limb_flesh(limb: Limb, bones: Bones) -> List<Dab> {
  Bones { root, joint, tip } = bones
  out = limb.outward
  (radius, end) = if limb.root == :hips {
    shoe = filled([point(0, -2), point(15.0 * out, 3), point(-2.0 * out, 3)], 7.5)
    (11.0, worn(shoe, tip, joint - tip))
  } else {
    thumb = filled([point(0, 1), point(-11.0 * out, -3)], 5.5)
    (9.5, worn(filled([point(0, -7), point(0, -1)], 10.5) + thumb, tip, tip - joint))
  }

  bow = (tip - root) * 0.16
  curved(root, joint - bow, joint, radius) + curved(tip, joint + bow, joint, radius) + end
}

// He and his arrows, where a panel has them.
pub fn painted(procedure: Procedure, shot: Snapshot, labels: Labels) -> List<Dab> {
  framing = diagram.framing(procedure, shot, labels)
  dabs = flesh(shot.pose) + framing.arrows.flat_map(arrow_dabs)
  placed(dabs, framing.feet, scale: framing.scale)
}

pub fn painted_arrows(procedure: Procedure, shot: Snapshot, labels: Labels) -> List<Dab> {
  framing = diagram.framing(procedure, shot, labels)
  placed(framing.arrows.flat_map(arrow_dabs), framing.feet, scale: framing.scale)
}

fn arrow_dabs(arrow: Arrow) -> List<Dab> {
  control = arrow.through * 2.0 - (arrow.from + arrow.to) / 2.0
  head = filled([point(0, 0), point(13.64, 22), point(-13.64, 22), point(0, 15)], 3.5)
  curved(arrow.from, control, arrow.to + (control - arrow.to).with_length(22), 8)
    + worn(head, arrow.to, arrow.to - control)
}

fn curved(from: Point, control: Point, to: Point, radius: F64) -> List<Dab> {
  steps = (from.distance_to(to) * 2.0 / radius).to_int_clamped() + 1
  List.filled_by(steps + 1, i => {
    along = F64(i) / F64(steps)
    Dab { at: from.toward(control, along).toward(control.toward(to, along), along), radius }
  })
}

// Joins each corner to every other.
fn filled(corners: [Point], radius: F64) -> List<Dab> {
  var dabs = List<Dab>()
  for i, from in corners {
    for to in corners[..i] { dabs.append(curved(from, from.toward(to, 0.5), to, radius)) }
  }

  dabs
}

// Moves a shape to `at`, with its top toward `up`.
fn worn(shape: [Dab], at: Point, up: Point) -> List<Dab> {
  down = up.with_length(-1)
  right = point(down.y, -down.x)
  shape.map(dab => Dab { ..dab, at: at + right * dab.at.x + down * dab.at.y })
}

pub fn placed(dabs: [Dab], origin: Point, scale: F64 = 1.0) -> List<Dab> {
  dabs.map(dab => Dab { at: origin + dab.at * scale, radius: dab.radius * scale })
}

pub fn Dab.is_within(self, width: F64, height: F64) -> Bool {
  @radius <= @at.x <= width - @radius and @radius <= @at.y <= height - @radius
}

// Whether it touches a disc or a pill with this top left corner and size.
pub fn Dab.touches(self, corner: Point, size: Point) -> Bool {
  end = size.y / 2.0
  nearest = corner + point(max(min(@at.x - corner.x, size.x - end), end), end)
  @at.distance_to(nearest) < @radius + end
}

pub fn Dab.touches_a_sign(self) -> Bool {
  [9.0, 161.0].any(left => @touches(point(left, 52), point(30, 30)))
}

pub fn Dab.touches_a_small_float(self) -> Bool {
  @touches(point(-6, 119), point(46, 32)) or @touches(point(168, 117), point(36, 36))
}
