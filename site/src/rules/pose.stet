// Turns the angles of the warden's joints into the points that are drawn. Pulses, floats and panels
// all go by these points, so they answer to what's on the screen.
import json { Json }
import ./anatomy { Limb, Part, part_count }
import ./point { Point, hanging, point, rising }

part proofs/pose

const arm_bone = 47.0
const leg_bone = 52.0

// How far anything but a feather can get from the spot of ground beneath him. To the side, that's
// his trunk, an arm and a glove in one line, as he lies. Below, it's his cap when he's on his head.
// Above, it's a glove or a shoe when he's at full stretch.
pub const side_reach = 192
pub const downward_reach = 17
pub const upward_reach = 330

// An angle in degrees for each part, which is 0 when he stands to attention. A limb's angles open
// outward, and the others lean to the right.
pub type Angles = [F64; part_count]

pub data Bones is Json { root: Point, joint: Point, tip: Point }

// Each point is measured from the spot of ground beneath him.
pub data Pose is Json { pelvis: Point, waist: Point, chest: Point, head: Point, limbs: [Bones; 4] }

// Whether he is within `side_reach`, `upward_reach` and `downward_reach` of the spot beneath him,
// with room for his cap, gloves, shoes and clothes.
pub spec fn Pose.is_within_reach(self) -> Bool {
  has_room(@head, 36.9)
    and has_room(@pelvis, 23.0)
    and has_room(@waist, 23.0)
    and has_room(@chest, 23.0)
    and every i, bones in @limbs { bones.has_room(i) }
}

spec fn Bones.has_room(self, index: Int) -> Bool {
  has_room(@root, 23.0)
    and has_room(@joint, 23.0)
    and has_room(@tip, if is_arm(index) { 18.0 } else { 23.0 })
}

spec fn has_room(at: Point, flesh: F64) -> Bool {
  at.x.abs() + flesh <= F64(side_reach)
    and flesh - at.y <= F64(upward_reach)
    and at.y + flesh <= F64(downward_reach)
}

pub spec fn is_about_him(at: Point) -> Bool { at.is_inside(340.0) and at.y <= 10.0 }

spec fn is_arm(index: Int) -> Bool { index == Int(Limb.left_arm) or index == Int(Limb.right_arm) }

// `topple` is how far he has tipped over to the right, in degrees.
pub fn Pose.new(angles: Angles, topple: F64 = 0.0) -> Pose {
  claim if angles[Int(Part.hips)].abs() <= 70.0 { result.is_within_reach() }

  grounded(skeleton(angles, topple))
}

pub fn Pose.at_attention() -> Pose { Pose([0.0; part_count]) }

pub fn Pose.limb(self, limb: Limb) -> Bones { @limbs[Int(limb)] }

pub fn Pose.middle_of(self, part: Part) -> Point {
  claim if @is_within_reach() { is_about_him(result) }

  proof if @is_within_reach() { joints_are_about_him(self) }
  for limb in Limb.all {
    bones = @limb(limb)
    if part == limb.outer { return along(bones.joint, bones.tip, 0.5) }
    if part == limb.inner { return along(bones.root, bones.joint, 0.5) }
  }

  if part == :head { @head } else if part == :hips { @pelvis } else { along(@chest, @waist, 0.3) }
}

fn along(from: Point, to: Point, fraction: F64) -> Point {
  proved require fraction == 0.3 or fraction == 0.5

  claim if is_joint(from) and is_joint(to) { is_about_him(result) }

  from.toward(to, fraction)
}

pub fn Pose.points(self) -> List<Point> {
  claim if @is_within_reach() {
    every at in result { is_about_him(at) }
  }

  var points: List<Point> = [@pelvis, @waist, @chest, @head]
  for bones in @limbs { points.extend([bones.root, bones.joint, bones.tip]) }
  points
}

// Lowers him until something touches the ground.
fn grounded(pose: Pose) -> Pose {
  claim if pose.is_compact() { result.is_within_reach() }

  ground = pose.lowest()
  prove every i, bones in pose.limbs {
    if pose.is_compact() { bones.above(ground).has_room(i) }
  } by {
    limb_has_room(pose, i, ground)
  }

  Pose {
    pelvis: above(ground, pose.pelvis),
    waist: above(ground, pose.waist),
    chest: above(ground, pose.chest),
    head: above(ground, pose.head),
    limbs: [
      pose.limbs[0].above(ground),
      pose.limbs[1].above(ground),
      pose.limbs[2].above(ground),
      pose.limbs[3].above(ground),
    ],
  }
}

fn above(ground: F64, at: Point) -> Point { point(at.x, at.y - ground) }

fn Bones.above(self, ground: F64) -> Bones {
  Bones { root: above(ground, @root), joint: above(ground, @joint), tip: above(ground, @tip) }
}

// The y of whatever touches the ground, allowing for the flesh round the bones.
fn Pose.lowest(self) -> F64 {
  claim if @is_compact() { @rests_on(result) }

  var lowest = max(max(@pelvis.y, @waist.y), @chest.y)
  for done, bones in @limbs {
    invariant if @is_compact() {
      lowest <= @waist.y + 149.0
        and @pelvis.y <= lowest
        and @waist.y <= lowest
        and @chest.y <= lowest
        and every i in 0..done { @limbs[i].is_above(lowest) }
    }

    lowest = max(max(lowest, bones.root.y), max(bones.joint.y, bones.tip.y))
  }

  max(lowest + 8.0, @head.y + 20.0)
}

// His bones, measured from where his pelvis is when his hips don't sway.
fn skeleton(angles: Angles, topple: F64) -> Pose {
  claim if angles[Int(Part.hips)].abs() <= 70.0 { result.is_compact() }

  sway = angles[Int(Part.hips)]
  lean = angles[Int(Part.shoulders)]
  Hips { pelvis, waist, left_hip, right_hip } = hips_of(sway, rising(-sway), rising(topple))
  spine = rising(lean + topple)
  chest = bone_end(waist, spine, 42)
  neck = bone_end(chest, spine, 12)
  head = bone_end(neck, rising(lean * 0.3 + angles[Int(Part.head)] + topple), 24)

  // The legs slant against the sway, so that his hips swing and his feet stay under him.
  limbs = [
    bones_of(:left_arm, angles, shoulder(waist, spine, -22), -lean * 0.5 - topple),
    bones_of(:right_arm, angles, shoulder(waist, spine, 22), -lean * 0.5 - topple),
    bones_of(:left_leg, angles, left_hip, -sway * 0.45 - topple),
    bones_of(:right_leg, angles, right_hip, -sway * 0.45 - topple),
  ]

  pose = Pose { pelvis, waist, chest, head, limbs }
  proof if sway.abs() <= 70.0 { bones_add_up(pose, neck) }
  pose
}

data Hips { pelvis: Point, waist: Point, left_hip: Point, right_hip: Point }

// A sway slides his pelvis one way, and `tilt` leans it back, so his waist gets no further out.
fn hips_of(sway: F64, tilt: Point, up: Point) -> Hips {
  proved require tilt.is_unit(), tilt.leans_by(-sway), up.is_unit()

  claim if sway.abs() <= 70.0 { result.is_compact() }

  pelvis = point(sway * 0.8, 0)
  hipbone = point(12, 0).tipped(tilt)
  proof if sway.abs() <= 70.0 { hips_are_compact(sway, tilt, up) }
  Hips {
    pelvis: pelvis.tipped(up),
    waist: (pelvis + tilt * 32.0).tipped(up),
    left_hip: (pelvis - hipbone).tipped(up),
    right_hip: (pelvis + hipbone).tipped(up),
  }
}

fn shoulder(waist: Point, spine: Point, across: F64) -> Point {
  proved require across.abs() <= 22.0, spine.is_unit()

  claim if waist.is_inside(200.0) { are_close(result, waist, 47.5) }

  proof tipping_keeps_length(point(across, -42), 47.45, spine)
  waist + point(across, -42).tipped(spine)
}

fn bones_of(limb: Limb, angles: Angles, root: Point, slant: F64) -> Bones {
  claim identical(result.root, root)
  claim if root.is_inside(100.0) {
    result.spans(if limb.root == :hips { 104.1 } else { 94.1 })
  }

  (length, splay) = if limb.root == :hips { (leg_bone, 2.0) } else { (arm_bone, 9.0) }
  inner = slant + (splay + angles[Int(limb.inner)]) * limb.outward
  outer = inner + angles[Int(limb.outer)] * limb.outward
  joint = bone_end(root, hanging(inner), length)
  tip = bone_end(joint, hanging(outer), length)
  proof if root.is_inside(100.0) { two_bones(Bones { root, joint, tip }, length) }
  Bones { root, joint, tip }
}

fn bone_end(from: Point, direction: Point, length: F64) -> Point {
  proved require direction.is_unit(), 0.0 <= length <= 60.0

  claim if from.is_inside(200.0) { are_close(result, from, length + 0.01) }

  from + direction * length
}
