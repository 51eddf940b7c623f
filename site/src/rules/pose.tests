import ./helpers { DrawnPose, posed }

test "at attention he is symmetrical, with his soles on the ground" {
  pose = Pose.at_attention()
  (left, right) = (pose.limb(:left_leg).tip, pose.limb(:right_leg).tip)
  expect left.x < 0.0 and left.x.is_near(-right.x, 1e-9)
  expect left.y.is_near(-8.0, 1e-9)
  expect pose.head.distance_to(point(0, -222)) < 0.1
}

test "an arm opens away from the body" {
  arm = posed([(:left_upper_arm, 81.0)]).limb(:left_arm)
  expect arm.tip.distance_to(arm.root + point(-94, 0)) < 1e-6
}

test "no bone stretches, and nothing sinks into the road" (drawn: DrawnPose) {
  pose = drawn.pose(stretch: 2.0)
  expect pose.points().all(at => at.y < -7.9)
  for limb in Limb.all {
    bones = pose.limb(limb)
    length = if limb is :left_leg | :right_leg { 52.0 } else { 47.0 }
    expect bones.root.distance_to(bones.joint).is_near(length, 1e-6)
    expect bones.joint.distance_to(bones.tip).is_near(length, 1e-6)
  }
}

test "a fall turns all of him together" (drawn: DrawnPose) {
  upright = DrawnPose { ..drawn, topple: 0 }.pose(stretch: 1.0)
  fallen = drawn.pose(stretch: 1.0)
  (sin, cos) = (F64(drawn.topple).to_radians().sin(), F64(drawn.topple).to_radians().cos())
  for i, at in upright.points() {
    Point { x, y } = at - upright.pelvis
    expect fallen.points()[i]
        .distance_to(fallen.pelvis + point(x * cos - y * sin, x * sin + y * cos))
      < 1e-9
  }
}
