import ./anatomy { Part, part_count }
import ./pose { Pose }

// He stands to attention, apart from these joints.
pub fn posed(bends: [(Part, F64)], topple: F64 = 0.0) -> Pose {
  var angles = [0.0; part_count]
  for (part, angle) in bends { angles[Int(part)] = angle }
  Pose(angles, topple: topple)
}
