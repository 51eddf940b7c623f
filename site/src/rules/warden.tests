import ./point { point }

test "his leg doesn't snap up as he sets off" {
  var warden = Warden(Spot.nearest(point(330, 535)))
  for _ in 0..600 { warden.tick(Spot.nearest(point(356, 535)), [], true) }
  expect warden.pose == Pose.at_attention()

  warden.tick(Spot.nearest(point(390, 535)), [], true)
  for limb in Limb.all {
    expect warden.pose.limb(limb).tip.distance_to(Pose.at_attention().limb(limb).tip) < 3.0
  }
}
