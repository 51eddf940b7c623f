// What the warden's regulation trot asks of his joints, on top of whatever else they're doing.
import ./anatomy { Limb, Part }
import ./point { Point, hanging }

const stride_length = 105.0

// `drift` is how fast he is moving to the right, in units a tick. `swing` goes from -1, with his
// left knee up, to 1, with his right.
pub type Gait { drift: F64, swing: F64 }

// His gait as he takes `step`, having come `distance` in all.
pub fn Gait.new(step: Point, distance: F64) -> Gait {
  claim if step.is_inside(2.6) { result.is_a_trot() }
  claim if step.x == 0.0 and step.length() == 0.0 { result.is_standing() }

  Gait {
    drift: step.x,
    swing: hanging(distance / stride_length * 360.0).x * min(step.length(), 1.0),
  }
}

pub spec fn Gait.is_a_trot(self) -> Bool { @drift.abs() <= 2.6 and @swing.abs() <= 1.01 }

pub spec fn Gait.is_standing(self) -> Bool { @drift == 0.0 and @swing == 0.0 }

pub fn Gait.angle(self, part: Part) -> F64 {
  claim if @is_standing() { result == 0.0 }
  claim if @is_a_trot() {
    result.abs() <= match part {
      :hips => 0.0
      :left_thigh | :left_shin | :right_thigh | :right_shin => 93.0
      else => 31.5
    }
  }

  lift = max(if part is :left_thigh | :left_shin { -@swing } else { @swing }, 0.0)
  @drift * slipstream(part) + lift * knee_up(part)
}

// His swing lifts one knee, and that shin tucks back under him. A shin's angle is from its thigh's,
// so their sum is how far outward it slants.
pub proof fn shin_tucks_under(gait: Gait, leg: Limb) {
  require gait.is_a_trot(), leg.root == :hips

  spec lift = if leg == :left_leg { -gait.swing } else { gait.swing }
  spec thigh = gait.angle(leg.inner)
  spec shin = gait.angle(leg.outer)
  claim if lift <= 0.0 { thigh == 0.0 and shin == 0.0 }
  claim if lift >= 0.01 {
    40.0 * lift <= thigh <= 60.0 * lift and -60.0 * lift <= thigh + shin <= -30.0 * lift
  }
}

// He leans the way that he's going, and his head and arms lag the other way.
pub proof fn arms_trail(gait: Gait, arm: Limb) {
  require gait.is_a_trot(), gait.drift.abs() >= 0.01, arm.root == :shoulders

  spec is_going_right = gait.drift > 0.0
  claim gait.angle(:shoulders).abs() > 0.01 and (gait.angle(:shoulders) > 0.0) == is_going_right
  claim gait.angle(:head).abs() > 0.01 and (gait.angle(:head) < 0.0) == is_going_right
  claim every part in [arm.inner, arm.outer] {
    gait.angle(part).abs() > 0.01 and (gait.angle(part) * arm.outward < 0.0) == is_going_right
  }
}

// As he trots to the right, he leads with his chest, and his head and arms trail behind.
table slipstream(part: Part) -> F64 {
  :shoulders                         => 5.0
  :head                              => -7.0
  :left_upper_arm or :left_forearm   => 12.0
  :right_upper_arm or :right_forearm => -7.0
  else                               => 0.0
}

table knee_up(part: Part) -> F64 {
  :left_thigh or :right_thigh => 48.0
  :left_shin or :right_shin   => -92.0
  else                        => 0.0
}
