import ./helpers { posed }

expect score(Pose.at_attention()) == 0

// Turning an arm right over moves the elbow 94 and the hand 188.
expect score(posed([(:left_upper_arm, 180.0)])) == (94 + 188) / 16

expect crossings(posed([(:left_thigh, 20.0), (:right_thigh, 20.0)])) == 0
expect crossings(posed([(:left_thigh, -20.0), (:right_thigh, -20.0)])) == 1

// In the splits, each knee moves 72 and each foot 144, and the rest of him only drops.
// Each arm hangs across a leg.
expect score(posed([(:left_thigh, 88.0), (:right_thigh, 88.0)])) == 2 * (72 + 144) / 16 + 2 * 12
