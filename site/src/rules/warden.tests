import ./helpers { drawn_walk }
import ./parade { Parade }
import ./point { point }

test "his leg doesn't snap up as he sets off" {
  var warden = Warden(Spot.nearest(point(330, 535)))
  for _ in 0..600 { warden.tick(Spot.nearest(point(356, 535)), [], true) }
  expect warden.pose == Pose.at_attention()

  warden.tick(Spot.nearest(point(390, 535)), [], true)
  for limb in Limb.all {
    expect warden.pose.limb(limb).tip.distance_to(Pose.at_attention().limb(limb).tip) < 3.0
  }
}

// Which way each bone points, in degrees.
fn headings(pose: Pose) -> List<F64> {
  trunk = [pose.waist - pose.pelvis, pose.chest - pose.waist, pose.head - pose.chest]
  limbs = pose.limbs.flat_map(bones => [bones.joint - bones.root, bones.tip - bones.joint])
  (trunk + limbs).map(bone => bone.x.atan2(bone.y).to_degrees())
}

test "however he's led, flung or felled, every bone gathers and loses speed gradually" (seed: u16) {
  var parade = Parade(), before = headings(Pose.at_attention()), turns = before.map(_ => 0.0)
  for goal in drawn_walk(seed) {
    parade.tick(goal)
    for i, heading in headings(parade.warden.pose) {
      turn = (heading - before[i] + 180.0).floor_mod(360.0) - 180.0
      expect (turn - turns[i]).abs() < 10.0
      before[i] = heading
      turns[i] = turn
    }
  }
}

test "he trots with his knees up, one at a time" {
  var warden = Warden(Spot.nearest(point(200, 535))), knees = List<Limb>()
  for _ in 0..120 {
    warden.tick(Spot.nearest(point(800, 535)), [], true)
    for leg in [Limb.left_leg, Limb.right_leg] {
      if warden.joints.angles()[Int(leg.inner)] > 30.0 and knees.last() != leg { knees.push(leg) }
    }
  }

  expect knees == [:right_leg, :left_leg, :right_leg, :left_leg, :right_leg]
}
