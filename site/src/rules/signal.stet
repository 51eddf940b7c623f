// What the warden's arms appear to say. A driver sees only the pose, and not what he meant by it.
import ./anatomy { Limb }
import ./pose { Pose }
import ./school { School }

pub table Signal | doing: Str {
  advance        | "advancing"
  wait           | "waiting"
  back_up        | "reversing"
}

// Each driver watches the arm on their own side of the street.
pub fn arm_watched_by(school: School) -> Limb {
  if school == :parrot { :left_arm } else { :right_arm }
}

// A hand that's raised, or swept across his body, waves a float on. One that's held out toward the
// float sends it back.
pub fn Signal.seen(pose: Pose, school: School) -> Signal {
  arm = arm_watched_by(school)
  hand = pose.limb(arm).tip - pose.limb(arm).root
  toward_float = hand.x * arm.outward
  if hand.y < -38.0 or toward_float < -35.0 { return :advance }
  if toward_float > 50.0 { :back_up } else { :wait }
}
