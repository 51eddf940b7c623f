// What the warden's arms appear to say. A driver sees only the pose, and not what he meant by it.
import json { Json }
import ./anatomy { Limb }
import ./pose { Pose }
import ./school { School }

pub type Signal = advance | wait | back_up
pub Signal is Json

// Each driver watches the arm on their own side of the street.
pub fn arm_watched_by(school: School) -> Limb {
  if school == :parrot { :left_arm } else { :right_arm }
}

// The rule as it looks on the screen. The Parrot float is on the left, and y points down.
pub spec fn Signal.shown_to(school: School, pose: Pose) -> Signal {
  arm = pose.limb(if school == :parrot { :left_arm } else { :right_arm })
  (right, down) = (arm.tip.x - arm.root.x, arm.tip.y - arm.root.y)
  if down < -38.0 { return :advance }
  match school {
    :parrot => if right > 35.0 { :advance } else if right < -50.0 { :back_up } else { :wait }
    :pineapple => if right < -35.0 { :advance } else if right > 50.0 { :back_up } else { :wait }
  }
}

// A hand that's raised, or swept across his body, waves a float on. One that's held out toward the
// float sends it back.
pub fn Signal.seen(pose: Pose, school: School) -> Signal {
  claim result == Signal.shown_to(school, pose)

  arm = arm_watched_by(school)
  hand = pose.limb(arm).tip - pose.limb(arm).root
  toward_float = hand.x * arm.outward
  if hand.y < -38.0 or toward_float < -35.0 { return :advance }
  if toward_float > 50.0 { :back_up } else { :wait }
}
