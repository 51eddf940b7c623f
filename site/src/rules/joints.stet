// The warden's joints are loose springs. Only a school's hold or his own trotting bends one.
import ./anatomy { Part, part_count }
import ./nerves { Nerves }
import ./pose { Angles }
import ./steps
import ./ticks { tick_seconds }

const stiffness = 210.0
const damping = 12.0

data Joint { angle: F64 = 0.0, speed: F64 = 0.0 }

pub type Joints { joints: [Joint; part_count] }

pub fn Joints.new() -> Joints { Joints { joints: [Joint {}; part_count] } }

pub fn Joints.angles(self) -> Angles {
  var angles = [0.0; part_count]
  for i, joint in @joints { angles[i] = joint.angle }
  angles
}

pub fn Joints.is_at_rest(self, part: Part) -> Bool { @joints[Int(part)] == Joint {} }

// `drift` is how fast he is moving to the right, in units a tick.
pub fn Joints.tick(edit self, nerves: Nerves, drift: F64) {
  claim every part: Part {
    if (old self).is_at_rest(part) and nerves.hold_on(part) is none and drift == 0.0 {
      @is_at_rest(part)
    }
  }

  for part in Part.all {
    step = if nerves.hold_on(part) is some(hold) { steps.angle(hold.touch.beat, part) } else { 0.0 }
    @joints[Int(part)].swing_toward(step + drift * slipstream(part))
  }
}

fn Joint.swing_toward(edit self, target: F64) {
  if (target - @angle).abs() < 0.01 and @speed.abs() < 0.1 {
    self = Joint { angle: target }
    return
  }

  @speed += ((target - @angle) * stiffness - @speed * damping) * tick_seconds
  @angle += @speed * tick_seconds
}

// As he trots to the right, he leads with his chest, and his head and arms trail behind.
table slipstream(part: Part) -> F64 {
  :shoulders                         => 5.0
  :head                              => -7.0
  :left_upper_arm or :left_forearm   => 12.0
  :right_upper_arm or :right_forearm => -7.0
  else                               => 0.0
}
