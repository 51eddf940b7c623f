import ../rules/anatomy { Part, part_count }
import ../rules/helpers as poses { posed }
import ../rules/parade { Parade }
import ../rules/pose { Pose }
import ./helpers { number_area, painted, revision_area }

data Tangle { degrees: [i8; part_count], topple: i8 }

fn Tangle.pose(self) -> Pose {
  posed(Part.all.map(part => (part, F64(@degrees[Int(part)]) * 1.5)), topple: F64(@topple))
}

fn expect_readable(procedure: Procedure, shot: Snapshot) {
  for dab in painted(procedure, shot) {
    expect dab.is_within(200, 150)
    for (corner, size) in [number_area, revision_area] { expect not dab.touches(corner, size) }
    if procedure is :wave_on | :send_back { expect not dab.touches_a_sign() }
  }
}

test "any pose and its arrows are wholly in any panel, clear of its labels and signs" (
  tangles: [Tangle; 3],
) {
  run_up = [tangles[0].pose(), tangles[1].pose()]
  shot = Snapshot { ..Parade().snapshot(), pose: tangles[2].pose(), run_up }
  for procedure in Procedure.all { expect_readable(procedure, shot) }
}
