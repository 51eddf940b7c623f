// A panel's helpful arrows, which follow the way that he really moved.
import ./point { Point }
import ./pose { Pose }
import ./snapshot { Snapshot }

const shortest_move = 16.0

pub data Arrow { from: Point, through: Point, to: Point }

pub fn Arrow.length(self) -> F64 { @from.distance_to(@to) }

// On each side of him, the longest move that his head, hips, hands or feet made on the way into
// the pose.
pub fn of(shot: Snapshot) -> List<Arrow> {
  (from, through, to) = (ends(shot.run_up[0]), ends(shot.run_up[1]), ends(shot.pose))
  var arrows = List.filled_by(to.size, i => Arrow { from: from[i], through: through[i], to: to[i] })
  arrows.retain(arrow => arrow.length() >= shortest_move)
  arrows.sort_with((one, other) => one.length() > other.length())
  [true, false].filter_map(
    is_left => arrows.first_where(arrow => (arrow.to.x < shot.pose.waist.x) == is_left)
  )
}

fn ends(pose: Pose) -> List<Point> {
  [pose.head, pose.pelvis] + pose.limbs.map(bones => bones.tip)
}
