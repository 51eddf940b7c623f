// How fine a tangle a pose is.
import ./point { Point }
import ./pose { Bones, Pose }

const at_attention = from_pelvis(Pose.at_attention())
const points_per_crossing = 12

// He scores for how far he is from standing to attention, and for each pair of limbs that cross.
pub fn score(pose: Pose) -> Int {
  var displacement = 0.0
  for i, at in from_pelvis(pose) { displacement += at.distance_to(at_attention[i]) }
  (displacement / 16.0).to_int_clamped(0, 1000) + points_per_crossing * crossings(pose)
}

// Measuring from here gives him no credit for merely being low down.
fn from_pelvis(pose: Pose) -> List<Point> { pose.points().map(at => at - pose.pelvis) }

fn crossings(pose: Pose) -> Int {
  var count = 0
  for i, limb in pose.limbs {
    count += pose.limbs[..i].count(other => do_limbs_cross(limb, other))
  }

  count
}

fn do_limbs_cross(one: Bones, other: Bones) -> Bool {
  [one.root, one.tip].any(end => {
    [other.root, other.tip].any(other_end => {
      separates(one.joint, end, other.joint, other_end)
        and separates(other.joint, other_end, one.joint, end)
    })
  })
}

// Whether `first` and `second` are on opposite sides of the line through `from` and `to`.
fn separates(from: Point, to: Point, first: Point, second: Point) -> Bool {
  cross(to - from, first - from) * cross(to - from, second - from) < 0.0
}

fn cross(a: Point, b: Point) -> F64 { a.x * b.y - a.y * b.x }
