// Why no part sticks: in each list, every angle differs from the next, and the last from the first.
part of steps

spec fn Routine.is_varied(self) -> Bool {
  is_varied(@head)
    and is_varied(@shoulders)
    and is_varied(@hips)
    and is_varied(@upper_arm)
    and is_varied(@forearm)
    and is_varied(@thigh)
    and is_varied(@shin)
}

spec fn is_varied(angles: [F64]) -> Bool {
  angles.size > 0
    and (angles[0] - angles[angles.size - 1]).abs() >= 10.0
    and every i in 1..angles.size { (angles[i] - angles[i - 1]).abs() >= 10.0 }
}

proof fn routine_moves(routine: Routine, number: Int, part: Part) {
  require routine.is_varied(), number < Int.max_value() - 1

  claim (routine.angle(number + 1, part) - routine.angle(number, part)).abs() >= 10.0

  match part {
    :head => step_moves(routine.head, number)
    :shoulders => step_moves(routine.shoulders, number)
    :hips => step_moves(routine.hips, number)
    :left_upper_arm => step_moves(routine.upper_arm, number)
    :left_forearm => step_moves(routine.forearm, number)
    :left_thigh => step_moves(routine.thigh, number)
    :left_shin => step_moves(routine.shin, number)
    :right_upper_arm => step_moves(routine.upper_arm, number + 1)
    :right_forearm => step_moves(routine.forearm, number + 1)
    :right_thigh => step_moves(routine.thigh, number + 1)
    :right_shin => step_moves(routine.shin, number + 1)
  }
}

proof fn step_moves(angles: [F64], number: Int) {
  require is_varied(angles), number < Int.max_value()

  claim (step(angles, number + 1) - step(angles, number)).abs() >= 10.0
}
