// Turns the angles of the warden's joints into the points that are drawn. Pulses, floats and panels
// all go by these points, so they answer to what's on the screen.
import ./anatomy { Limb, Part, part_count }
import ./point { Point, hanging, point, rising }

const arm_bone = 47.0
const leg_bone = 52.0

// How far anything but a feather can get from the spot of ground beneath him. To the side, that's
// his trunk, an arm and a glove in one line, as he lies. Below, it's his cap when he's on his head.
pub const side_reach = 192
pub const downward_reach = 17

// An angle in degrees for each part, which is 0 when he stands to attention. A limb's angles open
// outward, and the others lean to the right.
pub type Angles = [F64; part_count]

pub data Bones { root: Point, joint: Point, tip: Point }

// Each point is measured from the spot of ground beneath him.
pub data Pose { pelvis: Point, waist: Point, chest: Point, head: Point, limbs: [Bones; 4] }

// `topple` is how far he has tipped over to the right, in degrees.
pub fn Pose.new(angles: Angles, topple: F64 = 0.0) -> Pose {
  tipped = standing(angles).moved(at => at.turned(topple))
  lowest = tipped.lowest()
  tipped.moved(at => point(at.x, at.y - lowest))
}

pub fn Pose.at_attention() -> Pose { Pose([0.0; part_count]) }

pub fn Pose.limb(self, limb: Limb) -> Bones { @limbs[Int(limb)] }

pub fn Pose.middle_of(self, part: Part) -> Point {
  for limb in Limb.all {
    bones = @limb(limb)
    if part == limb.outer { return bones.joint.toward(bones.tip, 0.5) }
    if part == limb.inner { return bones.root.toward(bones.joint, 0.5) }
  }

  if part == :head { @head } else if part == :hips { @pelvis } else { @chest.toward(@waist, 0.3) }
}

pub fn Pose.points(self) -> List<Point> {
  var points: List<Point> = [@pelvis, @waist, @chest, @head]
  for bones in @limbs { points.extend([bones.root, bones.joint, bones.tip]) }
  points
}

// The y of whatever touches the ground, allowing for the flesh round the bones.
fn Pose.lowest(self) -> F64 {
  var lowest = @head.y + 20.0
  for at in @points() { lowest = max(lowest, at.y + 8.0) }
  lowest
}

fn Pose.moved(self, move: fn(Point) -> Point) -> Pose {
  var limbs = @limbs
  for edit bones in limbs {
    bones = Bones { root: move(bones.root), joint: move(bones.joint), tip: move(bones.tip) }
  }

  Pose { pelvis: move(@pelvis), waist: move(@waist), chest: move(@chest), head: move(@head), limbs }
}

fn standing(angles: Angles) -> Pose {
  sway = angles[Int(Part.hips)]
  lean = angles[Int(Part.shoulders)]
  pelvis = point(sway * 0.8, 0)
  waist = pelvis + rising(-sway) * 32.0
  chest = waist + rising(lean) * 42.0
  head = chest + rising(lean) * 12.0 + rising(lean * 0.3 + angles[Int(Part.head)]) * 24.0
  collarbone = point(22, 0).turned(lean)
  hipbone = point(12, 0).turned(-sway)

  // The legs slant against the sway, so that his hips swing and his feet stay under him.
  limbs = [
    bones_of(:left_arm, angles, chest - collarbone, -lean * 0.5),
    bones_of(:right_arm, angles, chest + collarbone, -lean * 0.5),
    bones_of(:left_leg, angles, pelvis - hipbone, -sway * 0.45),
    bones_of(:right_leg, angles, pelvis + hipbone, -sway * 0.45),
  ]

  Pose { pelvis, waist, chest, head, limbs }
}

fn bones_of(limb: Limb, angles: Angles, root: Point, slant: F64) -> Bones {
  (length, splay) = if limb.root == :hips { (leg_bone, 2.0) } else { (arm_bone, 9.0) }
  inner = slant + (splay + angles[Int(limb.inner)]) * limb.outward
  outer = inner + angles[Int(limb.outer)] * limb.outward
  joint = root + hanging(inner) * length
  Bones { root, joint, tip: joint + hanging(outer) * length }
}
