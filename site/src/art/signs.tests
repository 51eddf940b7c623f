import ../rules/anatomy { Limb, Part }
import ../rules/helpers as poses { DrawnPose, drawn_walk, play_until, posed }
import ../rules/parade { Parade }
import ../rules/pose { Pose }
import ../rules/trot { Spot }
import ./helpers { Dab, flesh, placed }

// Points that are spread evenly over the colored middle of a sign, which says what it means.
const face = List
  .filled_by(15 * 15, i => point(F64(i % 15 - 7), F64(i / 15 - 7)) * 3.0)
  .filter(at => at.length() <= 21.0)

// All of him that's drawn over a sign, with a spark at its largest on every part.
fn body(pose: Pose, feet: Point) -> List<Dab> {
  placed(flesh(pose) + Part.all.map(part => Dab { at: pose.middle_of(part), radius: 20 }), feet)
}

fn percent_hidden(sign: Circle, dabs: [Dab]) -> Int {
  near = dabs.filter(dab => dab.at.distance_to(sign.center) < dab.radius + sign.radius)
  hidden = face.count(at => near.any(dab => dab.at.distance_to(sign.center + at) < dab.radius))
  hidden * 100 / face.size
}

// Each tick of a round in which both floats advance from the start, with the lanes opening.
fn drive_through() -> List<Traffic> {
  var traffic = Traffic(), ticks = List<Traffic>()
  while not traffic.is_cleared() {
    traffic.tick(:advance, :advance, is_in_unison: true)
    ticks.push(traffic)
  }

  ticks
}

const passing = drive_through()

// The signs go right over him, and by on both sides.
fn most_hidden(pose: Pose, feet: Point) -> Int {
  dabs = body(pose, feet).filter(dab => dab.at.y - dab.radius < 125.0)
  var most = 0
  for tick in 150..650 by 8 {
    for sign in places(passing[tick], Spot.nearest(feet)) {
      most = max(most, percent_hidden(sign, dabs))
    }
  }

  most
}

test "in any pose at all, and at any depth, he hides under half of a sign" (
  drawn: DrawnPose,
  depth: u8,
) {
  pose = drawn.pose()
  for y in [335.0, 335.0 + F64(depth)] { expect most_hidden(pose, point(500, y)) < 50 }
}

// A pose that's drawn at random is seldom at full stretch.
test "nor does he with his arms straight, whichever way they point and however he leans" {
  set_time_limit(120s)
  var most = 0
  for topple in [0.0, 15.0, 30.0, 45.0] {
    for left in 90..=270 by 10 {
      for apart in -40..=20 by 10 {
        bends = [(Part.left_upper_arm, F64(left)), (Part.right_upper_arm, F64(342 - left + apart))]
        most = max(most, most_hidden(posed(bends, topple: topple), point(500, 335)))
      }
    }
  }

  expect 0 < most < 50
}

test "nor as he's led along the back of the street, with two lanes open" (seed: u8) {
  var parade = Parade()
  play_until(edit parade, it => it.traffic.has_two_lanes())
  for goal in drawn_walk(seed)[..1800] {
    parade.tick(Spot.nearest(point(goal.point().x, 335)))
    if parade.ticks % 3 != 0 { continue }
    dabs = body(parade.warden.pose, parade.warden.feet())
    for sign in places(parade.traffic, parade.warden.spot) {
      expect percent_hidden(sign, dabs) < 50
    }
  }
}

test "the signs glide, but for one step if he's at the back as they pass over him" {
  (feet, steps) = each((point(500, 505), 0), (point(808, 335), 0), (point(500, 335), 1))
  var jumps = 0
  for tick in 1..passing.size {
    (was, now) =
      (places(passing[tick - 1], Spot.nearest(feet)), places(passing[tick], Spot.nearest(feet)))
    if [0, 1].any(i => was[i].center.distance_to(now[i].center) > 8.0) { jumps += 1 }
  }

  expect jumps == steps
}
