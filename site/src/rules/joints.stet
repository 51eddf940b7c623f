// The warden's joints are loose springs. Only a school's hold, his own trotting or an official
// signal bends one.
import ./anatomy { Part, part_count }
import ./gait { Gait }
import ./nerves { Nerves }
import ./official { Official }
import ./pose { Angles }
import ./steps
import ./ticks { tick_seconds }

part proofs/joints

const stiffness = 210.0
const damping = 12.0

data Joint { angle: F64 = 0.0, speed: F64 = 0.0 }

pub type Joints { joints: [Joint; part_count] }
  claim every part: Part { @joints[Int(part)].is_tame(widest_target(part)) }

spec fn widest_target(part: Part) -> F64 {
  if part == :hips { 38.0 } else { 202.0 }
}

// No run of targets that are within `widest` of zero can pump a joint out of this ellipse.
spec fn Joint.is_tame(self, widest: F64) -> Bool {
  @angle.abs() <= 1.82 * widest
    and @speed.abs() <= 27.0 * widest
    and @swing() <= 665.0 * widest * widest
}

spec fn Joint.swing(self) -> F64 {
  210.0 * @angle * @angle + 5.0 * @angle * @speed + @speed * @speed
}

pub fn Joints.new() -> Joints { Joints { joints: [Joint {}; part_count] } }

pub fn Joints.angles(self) -> Angles {
  claim every part: Part { identical(result[Int(part)], @joints[Int(part)].angle) }
  claim result[Int(Part.hips)].abs() <= 70.0

  var angles = [0.0; part_count]
  for i, joint in @joints { angles[i] = joint.angle }
  angles
}

pub fn Joints.is_at_rest(self, part: Part) -> Bool { @joints[Int(part)] == Joint {} }

// The step of the pulse that holds a part, and the swing of his trot.
spec fn angle_danced(nerves: Nerves, part: Part, gait: Gait) -> F64 {
  match nerves.hold_on(part) {
    some(hold) => steps.angle(hold.touch.beat, part) + gait.angle(part)
    none => 0.0 + gait.angle(part)
  }
}

// An arm that gives an official signal is asked for that, and for no step or swing of its own.
spec fn angle_asked(nerves: Nerves, part: Part, gait: Gait, official: Official?) -> F64 {
  signals = official else return angle_danced(nerves, part, gait)
  signals.angle(part, angle_danced(nerves, :shoulders, gait)) else angle_danced(nerves, part, gait)
}

pub spec fn Joints.have_followed(
  self,
  before: Joints,
  nerves: Nerves,
  gait: Gait,
  official: Official?,
) -> Bool {
  every part: Part {
    @joints[Int(part)].has_settled(
      before.joints[Int(part)],
      angle_asked(nerves, part, gait, official),
    )
  }
}

// Each tick takes a tenth of a joint's wobble, and once that's slight, it stops on its target. It
// never jumps, but turns by no more than its speed and a sixtieth of the way that it has to go.
spec fn Joint.has_settled(self, before: Joint, target: F64) -> Bool {
  @wobble(target) <= 0.9 * before.wobble(target) + 0.0001
    and (before.wobble(target) >= 0.005 or (@angle == target and @speed == 0.0))
    and (@angle - before.angle).abs()
      <= before.speed.abs() / 120.0 + (target - before.angle).abs() / 60.0 + 0.02
}

// A measure of the spring's energy, which unlike the true energy falls at an even rate.
spec fn Joint.wobble(self, target: F64) -> F64 {
  bend = @angle - target
  210.0 * bend * bend + 10.25 * bend * @speed + 0.9 * @speed * @speed
}

pub fn Joints.tick(edit self, nerves: Nerves, gait: Gait, official: Official?) {
  proved require gait.is_a_trot()

  claim @have_followed(old self, nerves, gait, official)
  claim every part: Part {
    if (old self).is_at_rest(part)
        and nerves.hold_on(part) is none
        and gait.is_standing()
        and official is none {
      @is_at_rest(part)
    }
  }

  for i, part in Part.all {
    invariant every other: Part {
      if Int(other) < i {
        @joints[Int(other)].is_tame(widest_target(other))
          and @joints[Int(other)].has_settled(
            (old @joints)[Int(other)],
            angle_asked(nerves, other, gait, official),
          )
      } else {
        identical(@joints[Int(other)], (old @joints)[Int(other)])
      }
    }

    // A joint of which nothing is asked is still at rest, whether or not it has had its turn.
    invariant every other: Part {
      if (old self).is_at_rest(other)
          and nerves.hold_on(other) is none
          and gait.is_standing()
          and official is none {
        @joints[Int(other)] == Joint {}
      }
    }

    target = target_of(part, nerves, gait, official)
    prove target.abs() <= widest_target(part) by { asks_no_more(nerves, part, gait, official) }
    proof stays_tame(@joints[i], target, widest_target(part))
    proof settles(@joints[i], target)
    @joints[i] = @joints[i].swung_toward(target)
  }
}

fn target_of(part: Part, nerves: Nerves, gait: Gait, official: Official?) -> F64 {
  claim identical(result, angle_asked(nerves, part, gait, official))
  claim if nerves.hold_on(part) is none and gait.is_standing() and official is none {
    result == 0.0
  }

  if official is some(signals)
      and signals.angle(part, dance_of(:shoulders, nerves, gait)) is some(angle) {
    return angle
  }

  dance_of(part, nerves, gait)
}

fn dance_of(part: Part, nerves: Nerves, gait: Gait) -> F64 {
  step = if nerves.hold_on(part) is some(hold) { steps.angle(hold.touch.beat, part) } else { 0.0 }
  step + gait.angle(part)
}

fn Joint.swung_toward(self, target: F64) -> Joint {
  if (target - @angle).abs() < 0.01 and @speed.abs() < 0.1 { return Joint { angle: target } }

  speed = @speed + ((target - @angle) * stiffness - @speed * damping) * tick_seconds
  Joint { angle: @angle + speed * tick_seconds, speed }
}
