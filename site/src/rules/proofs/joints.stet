// Why the springs stay in bounds and settle. Each step names a square, which can't be negative, and
// the prover does the algebra. The numbers come from completing those squares for this stiffness,
// damping and length of a tick.
part of joints

proof fn asks_no_more(nerves: Nerves, part: Part, gait: Gait, official: Official?) {
  require gait.is_a_trot()

  claim angle_asked(nerves, part, gait, official).abs() <= widest_target(part)

  dances_no_wider(nerves, part, gait)
  dances_no_wider(nerves, :shoulders, gait)
}

proof fn dances_no_wider(nerves: Nerves, part: Part, gait: Gait) {
  require gait.is_a_trot()

  claim angle_danced(nerves, part, gait).abs() <= widest_target(part)
  claim if part == :shoulders { angle_danced(nerves, part, gait).abs() <= 137.0 }

  cases part
}

proof fn stays_tame(joint: Joint, target: F64, widest: F64) {
  require widest == 38.0 or widest == 202.0
  require joint.is_tame(widest), target.abs() <= widest

  claim joint.swung_toward(target).is_tame(widest)

  next = joint.swung_toward(target)
  gains_little(joint, target)
  prove (widest - target) * (widest + target) >= 0.0
  prove target * target <= widest * widest + 0.001
  prove next.swing() <= 665.0 * widest * widest
  is_bounded_by_swing(next, widest)
}

proof fn gains_little(joint: Joint, target: F64) {
  require joint.angle.abs() <= 400.0, joint.speed.abs() <= 5500.0, target.abs() <= 202.0

  spec next = joint.swung_toward(target)
  claim next.angle.abs() <= 500.0, next.speed.abs() <= 7500.0
  claim next.swing() <= 0.95 * joint.swing() + 33.0 * target * target + 200.0
    or next.swing() <= 210.0 * target * target + 1.0

  first = joint.speed + 2.2617472 * joint.angle - 17.6158173 * target
  second = joint.angle - 0.66973 * target
  prove first * first >= 0.0, second * second >= 0.0, target * target >= 0.0
}

proof fn is_bounded_by_swing(joint: Joint, widest: F64) {
  require widest == 38.0 or widest == 202.0
  require joint.angle.abs() <= 500.0, joint.speed.abs() <= 7500.0
  require joint.swing() <= 665.0 * widest * widest

  claim joint.is_tame(widest)

  // The first square bounds the angle, and the second the speed.
  Joint { angle, speed } = joint
  prove (speed + 2.5 * angle) * (speed + 2.5 * angle) >= 0.0
  prove (speed + 84.0 * angle) * (speed + 84.0 * angle) >= 0.0
}

proof fn settles(joint: Joint, target: F64) {
  require joint.angle.abs() <= 400.0, joint.speed.abs() <= 5500.0, target.abs() <= 202.0

  claim joint.swung_toward(target).has_settled(joint, target)

  (bend, speed) = (joint.angle - target, joint.speed)
  prove (speed + 20.0 * bend) * (speed + 20.0 * bend) >= 0.0
  prove joint.wobble(target) >= 107.5 * bend * bend + 0.64375 * speed * speed - 0.00001
  prove bend * bend >= 0.0, speed * speed >= 0.0
  if joint.wobble(target) < 0.005 {
    prove bend * bend <= 0.00005, speed * speed <= 0.008
    prove bend.abs() < 0.009, speed.abs() < 0.095
    prove (target - joint.angle).abs() < 0.01
  }
}
