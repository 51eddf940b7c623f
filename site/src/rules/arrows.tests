import ./helpers { posed }
import ./parade { Parade }

expect of(Parade().snapshot()) == []

test "only a hand that moved gets an arrow, which runs along its path" {
  poses = [0.0, 45.0, 90.0].map(angle => posed([(:right_upper_arm, angle)]))
  hands = poses.map(pose => pose.limb(:right_arm).tip)
  shot = Snapshot { ..Parade().snapshot(), pose: poses[2], run_up: [poses[0], poses[1]] }
  expect of(shot) == [Arrow { from: hands[0], through: hands[1], to: hands[2] }]
}
