// All of him stays in the picture and off the dancers' faces, by the model of what's painted.
import ../rules/helpers as poses { DrawnPose, posed }
import ../rules/parade { Parade }
import ../rules/school { School }
import ../rules/ticks { ticks_per_second }
import ../rules/trot { Spot }
import ../rules/troupe
import ./helpers { flesh, placed }

// A sway of the hips also slides him sideways, so it's the one angle whose size matters here.
const widest_sway = 65
type Sway = Int where -widest_sway <= it <= widest_sway

fn is_in_sight(pose: Pose, feet: [Point]) -> Bool {
  dabs = flesh(pose)
  feet.all(at => placed(dabs, at).all(dab => dab.is_within(1000, 600)))
}

// Leads him as the pointer does, and expects to see all of him and each pulse that reaches him.
fn lead_in_sight(edit parade: Parade, pointer: Point, ticks: Int) {
  for _ in 0..ticks {
    parade.tick(Spot.nearest(pointer))
    for touch in parade.pulses.filter_map(pulse => pulse.touch) {
      expect 0.0 < touch.at.x < 1000.0 and 0.0 < touch.at.y < 600.0
    }

    expect is_in_sight(parade.warden.pose, [parade.warden.feet()])
    expect parade.warden.joints.angles()[Int(Part.hips)].abs() <= F64(widest_sway)
  }
}

test "a minute at the right edge keeps him in sight, and gives him to the Pineapple" {
  var parade = Parade()
  lead_in_sight(edit parade, point(999, 335), 60 * ticks_per_second)
  expect parade.card.panel(:all_pineapple) is not none
}

test "a minute at the left edge keeps him in sight, and gives him to the Parrot" {
  var parade = Parade()
  lead_in_sight(edit parade, point(0, 590), 60 * ticks_per_second)
  expect parade.card.panel(:all_parrot) is not none
}

test "led to an edge as he falls, he slides toward it in sight, and is up in three seconds" {
  var parade = Parade()
  while parade.warden.balance.stance() == :upright { parade.tick(Spot.nearest(point(500, 505))) }
  edge = point(each(999.0, 0.0), 505)
  for _ in 0..3 {
    expect parade.warden.balance.stance() != :upright
    lead_in_sight(edit parade, edge, ticks_per_second)
    expect parade.warden.feet().distance_to(edge) < 300.0
  }

  expect parade.warden.balance.stance() == :upright
}

const corners = [point(0, 0), point(1000, 600)].map(corner => Spot.nearest(corner).point())

test "any pose at all is in sight, wherever he can stand" (drawn: DrawnPose, sway: Sway) {
  expect is_in_sight(drawn.pose(fixed: [(Part.hips, F64(sway))]), corners)
}

// The proof stops at his joints and these margins, so this covers the rest of the way.
test "his cap, gloves, shoes and clothes are within the margins that the proof allows" (
  drawn: DrawnPose,
) {
  pose = drawn.pose()
  var margins = [pose.pelvis, pose.waist, pose.chest].map(at => (at, 23.0)) + [(pose.head, 36.9)]
  for limb in Limb.all {
    bones = pose.limb(limb)
    margins.extend([(bones.root, 23.0), (bones.joint, 23.0)])
    margins.push((bones.tip, if limb.root == :hips { 23.0 } else { 18.0 }))
  }

  for dab in flesh(pose) {
    for side in [point(1, 0), point(-1, 0), point(0, 1), point(0, -1)] {
      expect margins.any(((joint, margin)) => {
        (dab.at.x - joint.x) * side.x + (dab.at.y - joint.y) * side.y + dab.radius <= margin
      })
    }
  }
}

// A pose that's drawn at random is seldom at full stretch.
test "a straight limb is in sight whichever way it points, wherever he can stand" {
  sway = F64(each(-widest_sway, 0, widest_sway))
  for topple in -120..=120 by 10 {
    for swing in 0..360 by 5 {
      bends = Limb.all.map(limb => (limb.inner, F64(swing))) + [(Part.hips, sway)]
      expect is_in_sight(posed(bends, topple: F64(topple)), corners)
    }
  }
}

test "he stays in sight however he's led" (pointers: [(u8, u8); 4]) {
  var parade = Parade()
  for (x, y) in pointers {
    lead_in_sight(edit parade, point(F64(x) * 4.0, F64(y) * 2.4), 2 * ticks_per_second)
  }
}

// Expects no part of him on a dancer's face while he's on his feet, once they've had time to move.
fn expect_faces_clear(goal: Spot, seconds: Int) {
  var parade = Parade()
  for tick in 0..seconds * ticks_per_second {
    parade.tick(goal)
    if tick < 480 or tick % 5 != 0 or parade.warden.balance.stance() != :upright { continue }
    body = placed(flesh(parade.warden.pose), parade.warden.feet())
    for dancer in School.all.flat_map(school => troupe.members(school, 4, parade.sidesteps)[7..]) {
      face = dancer.feet - point(0, if dancer.role == :passista { 101.0 } else { 97.0 })
      expect body.all(dab => dab.at.distance_to(face) > dab.radius + 9.0)
    }
  }
}

test "in a minute among the dancers, he never covers or kicks a face" {
  expect_faces_clear(
    Spot.nearest(
      each(point(808, 335), point(192, 583), point(808, 431), point(330, 535), point(808, 583))
    ),
    60,
  )
}

test "nor does he wherever else he stands" (goal: Spot) { expect_faces_clear(goal, 8) }
