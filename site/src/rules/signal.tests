import ./helpers { posed }

fn signals(pose: Pose) -> List<Signal> { School.all.map(school => Signal.seen(pose, school)) }

expect signals(Pose.at_attention()) == [:wait, :wait]
expect signals(posed([(:left_upper_arm, 160.0)])) == [:advance, :wait]
expect signals(posed([(:right_upper_arm, 80.0)])) == [:wait, :back_up]
expect signals(posed([(:left_upper_arm, 80.0), (:right_upper_arm, -60.0)])) == [:back_up, :advance]

test "the drivers take him at his word even when he's lying down with his arms at his sides" {
  expect signals(posed([], topple: 90.0)) == [:back_up, :advance]
}
