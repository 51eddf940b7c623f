import ./helpers { drawn_walk }
import ./parade { Parade }
import ./point { point }

test "his leg doesn't snap up as he sets off" {
  var warden = Warden(Spot.nearest(point(330, 535)))
  for _ in 0..600 { warden.tick(Spot.nearest(point(356, 535)), [], true) }
  expect warden.pose == Pose.at_attention()

  warden.tick(Spot.nearest(point(390, 535)), [], true)
  for limb in Limb.all {
    expect warden.pose.limb(limb).tip.distance_to(Pose.at_attention().limb(limb).tip) < 3.0
  }
}

// Which way each bone points, in degrees.
fn headings(pose: Pose) -> List<F64> {
  trunk = [pose.waist - pose.pelvis, pose.chest - pose.waist, pose.head - pose.chest]
  limbs = pose.limbs.flat_map(bones => [bones.joint - bones.root, bones.tip - bones.joint])
  (trunk + limbs).map(bone => bone.x.atan2(bone.y).to_degrees())
}

test "however he's led, flung, whistled or felled, every bone gathers and loses speed gradually" (
  seed: u16,
  is_whistled: Bool,
) {
  var parade = Parade(), before = headings(Pose.at_attention()), turns = before.map(_ => 0.0)
  for goal in drawn_walk(seed) {
    if is_whistled and parade.ticks % 1100 == 1099 { parade.blow_whistle() }
    parade.tick(goal)
    for i, heading in headings(parade.warden.pose) {
      turn = (heading - before[i] + 180.0).floor_mod(360.0) - 180.0
      expect (turn - turns[i]).abs() < 10.0
      before[i] = heading
      turns[i] = turn
    }
  }
}

test "he trots with his knees up, one at a time" {
  var warden = Warden(Spot.nearest(point(200, 535))), knees = List<Limb>()
  for _ in 0..120 {
    warden.tick(Spot.nearest(point(800, 535)), [], true)
    for leg in [Limb.left_leg, Limb.right_leg] {
      if warden.joints.angles()[Int(leg.inner)] > 30.0 and knees.last() != leg { knees.push(leg) }
    }
  }

  expect knees == [:right_leg, :left_leg, :right_leg, :left_leg, :right_leg]
}

// Trots him for two seconds with no pulses, and returns the legs whose thighs rose over 30 degrees.
fn trot_with_shins_tucked(from: Spot, to: Spot) -> Set<Limb> {
  var warden = Warden(from), lifted = Set<Limb>()
  for _ in 0..240 {
    warden.tick(to, [], true)
    for leg in [Limb.left_leg, Limb.right_leg] {
      bones = warden.pose.limb(leg)
      thigh = bones.joint - bones.root
      if (thigh.x * leg.outward).atan2(thigh.y).to_degrees() <= 30.0 { continue }
      _ = lifted.add(leg)
      expect (bones.tip.x - bones.joint.x) * leg.outward < 0.0 and bones.tip.y > bones.joint.y
    }
  }

  lifted
}

test "as he crosses the street each knee comes up, and its shin slants back toward his middle" {
  expect trot_with_shins_tucked(Spot.nearest(point(200, 535)), Spot.nearest(point(800, 535))).size
    == 2
}

test "wherever he trots, he never kicks outward" (from: Spot, to: Spot) {
  _ = trot_with_shins_tucked(from, to)
}

test "as he trots either way, his chest leads and his hands trail" {
  (from, to, ahead) = each((200.0, 800.0, 1.0), (800.0, 200.0, -1.0))
  var warden = Warden(Spot.nearest(point(from, 535)))
  for _ in 0..120 { warden.tick(Spot.nearest(point(to, 535)), [], true) }
  expect (warden.pose.chest.x - warden.pose.waist.x) * ahead > 5.0
  for arm in [Limb.left_arm, Limb.right_arm] {
    expect (warden.pose.limb(arm).tip.x - warden.pose.limb(arm).root.x) * ahead < -5.0
  }
}
