import ../rules/helpers as poses { DrawnPose, posed }
import ../rules/parade { Parade }
import ../rules/pose { Pose }
import ../rules/trot { Spot }
import ./helpers { number_area, painted, painted_arrows, revision_area }

// He has to stay this far from the number, for it not to seem to sit on him.
const gap = 4.0

fn expect_readable(procedure: Procedure, shot: Snapshot, labels: Labels) {
  for dab in painted(procedure, shot, labels) {
    expect dab.is_within(200, 150)
    if labels != :unlabeled {
      expect not dab.touches(number_area.0 - gap, number_area.1 + gap * 2.0)
    }

    if labels == :number_and_revision { expect not dab.touches(revision_area.0, revision_area.1) }
    if procedure is :wave_on | :send_back { expect not dab.touches_a_sign() }
  }

  if procedure is :wave_on | :send_back {
    expect not painted_arrows(procedure, shot, labels).any(dab => dab.touches_a_small_float())
  }

  // No arrow is dropped, turned or bent to make room, or taken far from its part of him.
  (struck, drawn) = (arrow_art.laid_out(shot), framing(procedure, shot, labels).arrows)
  expect drawn.size == struck.size
  for i, arrow in struck {
    step = drawn[i].from - arrow.from
    expect step.length() < 61.0
    expect drawn[i].through.distance_to(arrow.through + step) < 1e-6
    expect drawn[i].to.distance_to(arrow.to + step) < 1e-6
  }
}

test "any pose and its arrows are wholly in any panel, clear of its labels and signs" (
  drawn: [DrawnPose; 3],
  labels: Labels,
) {
  run_up = [drawn[0].pose(), drawn[1].pose()]
  shot = Snapshot { ..Parade().snapshot(), pose: drawn[2].pose(), run_up }
  for procedure in Procedure.all { expect_readable(procedure, shot, labels) }
}

test "he is clear of a sign that he leans toward" {
  expect_readable(
    :wave_on,
    Snapshot { ..Parade().snapshot(), pose: posed([], topple: -36) },
    :number,
  )
}

test "as he dances he seldom has to shrink, and then by little" {
  var parade = Parade(), sizes = List<F64>()
  goal = Spot.nearest(each(point(330, 535), point(500, 505), point(760, 480)))
  for tick in 0..60 * 120 {
    parade.tick(goal)
    if tick % 17 != 0 { continue }
    shot = parade.snapshot()
    for procedure in Procedure.all.filter(it => it.is_shown_by(shot)) {
      expect_readable(procedure, shot, :number_and_revision)
      size =
        framing(procedure, shot, :number_and_revision).scale / full_framing(procedure, shot).scale

      // With both arms out, he is wider than the space between the signs.
      expect size > if procedure == :send_back { 0.75 } else { 0.8 }
      sizes.push(size)
    }
  }

  expect sizes.count(size => size < 0.95) < sizes.size / 10
}

test "a pose too large to fit at any size is still given a framing" {
  giant = Snapshot {
    ..Parade().snapshot(),
    pose: Pose { ..Pose.at_attention(), head: point(0, 1e6) },
  }

  expect framing(:wave_on, giant, :number)
    == Framing { feet: point(100, 138), scale: 0.1, arrows: [] }
}

// The scale at which he and his arrows, with a margin, just fit a box of this size.
fn scale_to_fit(shot: Snapshot, box: Point) -> F64 {
  points = [point(0, 0)]
    + (
      shot.pose.points()
        + [shot.pose.chest.toward(shot.pose.head, 2.0)]
        + arrow_art.laid_out(shot).flat_map(arrow => [arrow.from, arrow.through, arrow.to])
    ).flat_map(at => [at - 28.0, at + point(28, 0)])
  var left = 0.0, right = 0.0, top = 0.0
  for at in points {
    (left, right, top) = (min(left, at.x), max(right, at.x), min(top, at.y))
  }

  min(box.x / (right - left), box.y / -top)
}

test "in panel 9 he is large enough to fill a box of 102 by 84, across or down" (
  goal: Spot,
  wait: u8,
  labels: Labels,
) {
  var parade = Parade()
  for _ in 0..Int(wait) * 4 { parade.tick(goal) }
  shot = parade.snapshot()
  expect framing(:nosing, shot, labels).scale >= scale_to_fit(shot, point(102, 84))
}
