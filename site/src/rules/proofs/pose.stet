// Why no pose reaches further than it may. Where a step names a square, which can't be negative,
// the prover does the rest of the algebra.
part of pose

spec fn are_close(one: Point, other: Point, length: F64) -> Bool {
  one.is_inside(300.0) and other.is_inside(300.0) and (one - other).is_inside(length)
}

spec fn Bones.spans(self, length: F64) -> Bool {
  are_close(@joint, @root, 53.0) and are_close(@tip, @root, length)
}

spec fn Bones.is_above(self, y: F64) -> Bool { @root.y <= y and @joint.y <= y and @tip.y <= y }

spec fn Hips.is_compact(self) -> Bool {
  @waist.is_inside(32.2)
    and @pelvis.is_inside(64.2)
    and @left_hip.is_inside(64.2)
    and @right_hip.is_inside(64.2)
    and (@left_hip.y - @waist.y).abs() <= 44.0
    and (@right_hip.y - @waist.y).abs() <= 44.0
}

// Before he's put on the ground, nothing is too far to either side, or too far above or below his
// waist.
spec fn Pose.is_compact(self) -> Bool {
  @waist.is_inside(32.2)
    and @is_near(@pelvis, 150.0)
    and @is_near(@chest, 150.0)
    and @head.x.abs() <= 150.0
    and @head.y.abs() <= 200.0
    and (@head.y - @waist.y).abs() <= 80.0
    and every i, bones in @limbs { @has_near(bones, i) }
}

spec fn Pose.has_near(self, bones: Bones, index: Int) -> Bool {
  @is_near(bones.root, 150.0)
    and @is_near(bones.joint, 150.0)
    and @is_near(bones.tip, if is_arm(index) { 173.9 } else { 168.9 })
}

spec fn Pose.is_near(self, at: Point, across: F64) -> Bool {
  at.x.abs() <= across and at.y.abs() <= 200.0 and (at.y - @waist.y).abs() <= 148.5
}

spec fn Pose.rests_on(self, ground: F64) -> Bool {
  ground.abs() <= 200.0
    and ground <= @waist.y + 157.5
    and @head.y <= ground - 19.95
    and @pelvis.y <= ground - 7.9
    and @waist.y <= ground - 7.9
    and @chest.y <= ground - 7.9
    and every bones in @limbs { bones.is_above(ground - 7.9) }
}

proof fn limb_has_room(pose: Pose, i: Int, ground: F64) {
  require 0 <= i < 4, pose.is_compact(), pose.rests_on(ground)

  claim pose.limbs[i].above(ground).has_room(i)

  bones = pose.limbs[i]
  prove bones.is_above(ground - 7.9)
  prove has_room(above(ground, bones.root), 23.0)
  prove has_room(above(ground, bones.joint), 23.0)
  cases is_arm(i)
}

proof fn two_bones(bones: Bones, length: F64) {
  require length == arm_bone or length == leg_bone, bones.root.is_inside(100.0)
  require if bones.root.is_inside(200.0) { are_close(bones.joint, bones.root, length + 0.01) }
  require if bones.joint.is_inside(200.0) { are_close(bones.tip, bones.joint, length + 0.01) }

  claim if length == leg_bone { bones.spans(104.1) } else { bones.spans(94.1) }
}

proof fn bones_add_up(pose: Pose, neck: Point) {
  spec hips = Hips {
    pelvis: pose.pelvis,
    waist: pose.waist,
    left_hip: pose.limbs[2].root,
    right_hip: pose.limbs[3].root,
  }

  require hips.is_compact()
  require if pose.waist.is_inside(200.0) { are_close(pose.chest, pose.waist, 42.0 + 0.01) }
  require if pose.chest.is_inside(200.0) { are_close(neck, pose.chest, 12.0 + 0.01) }
  require if neck.is_inside(200.0) { are_close(pose.head, neck, 24.0 + 0.01) }
  require every i in 0..2 {
    if pose.waist.is_inside(200.0) { are_close(pose.limbs[i].root, pose.waist, 47.5) }
  }

  require every i, bones in pose.limbs {
    if bones.root.is_inside(100.0) {
      bones.spans(if is_arm(i) { 94.1 } else { 104.1 })
    }
  }

  claim pose.is_compact()

  prove pose.waist.is_inside(200.0)
  prove pose.chest.is_inside(200.0)
  prove neck.is_inside(200.0)
  prove every i, bones in pose.limbs { pose.has_near(bones, i) } by {
    prove pose.limbs[i].root.is_inside(100.0) by { cases i }
    cases i
  }
}

proof fn tipping_keeps_length(at: Point, length: F64, up: Point) {
  require 30.0 <= length <= 70.0, at.is_inside(100.0), up.is_unit()
  require at.x * at.x + at.y * at.y <= length * length

  claim at.tipped(up).is_inside(length + 0.04)

  Point { x, y } = at.tipped(up)

  // Turning keeps a length, and neither coordinate can be more than that.
  proof {
    prove x * x >= 0.0, y * y >= 0.0
    has_small_root(x, length)
    has_small_root(y, length)
  }
}

proof fn has_small_root(x: F64, limit: F64) {
  require 30.0 <= limit <= 70.0, x.abs() <= 300.0, x * x <= limit * limit + 0.1

  claim x.abs() <= limit + 0.04

  if x > limit { prove (x - limit) * (limit - 30.0) >= 0.0 }
  if -x > limit { prove (-x - limit) * (limit - 30.0) >= 0.0 }
}

proof fn hips_are_compact(sway: F64, tilt: Point, up: Point) {
  require sway.abs() <= 70.0, tilt.is_unit(), tilt.leans_by(-sway), up.is_unit()

  spec pelvis = point(sway * 0.8, 0)
  spec waist = pelvis + tilt * 32.0
  spec left_hip = pelvis - point(12, 0).tipped(tilt)
  spec right_hip = pelvis + point(12, 0).tipped(tilt)
  claim pelvis.tipped(up).is_inside(64.2), waist.tipped(up).is_inside(32.2)
  claim left_hip.tipped(up).is_inside(64.2), right_hip.tipped(up).is_inside(64.2)
  claim (left_hip.tipped(up).y - waist.tipped(up).y).abs() <= 44.0
  claim (right_hip.tipped(up).y - waist.tipped(up).y).abs() <= 44.0

  prove (80.0 * tilt.x + sway) * (80.0 * tilt.x + sway) >= 0.0
  prove (80.0 * tilt.y + sway) * (80.0 * tilt.y + sway) >= 0.0
  prove (80.0 * tilt.y - sway) * (80.0 * tilt.y - sway) >= 0.0
  prove (sway * tilt.y).abs() <= 40.1
  tipping_keeps_length(pelvis, 64.1, up)
  tipping_keeps_length(waist, 32.1, up)
  tipping_keeps_length(left_hip, 64.1, up)
  tipping_keeps_length(right_hip, 64.1, up)
  tipping_keeps_length(left_hip - waist, 40.0, up)
  tipping_keeps_length(right_hip - waist, 40.0, up)
}

spec fn is_joint(at: Point) -> Bool { at.is_inside(320.0) and at.y <= 0.0 }

proof fn joints_are_about_him(pose: Pose) {
  require pose.is_within_reach()

  claim is_joint(pose.head), is_joint(pose.pelvis), is_joint(pose.chest), is_joint(pose.waist)
  claim every bones in pose.limbs {
    is_joint(bones.root) and is_joint(bones.joint) and is_joint(bones.tip)
  }
}
