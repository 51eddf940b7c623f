// Each school's choreography: the angle that a beat asks of a part.
import ./anatomy { Part }
import ./rhythm { Beat }
import ./school { School }

part proofs/steps

// The lists have different lengths, so the parts run out of step and seldom repeat a pose.
data Routine {
  head: List<F64>,
  shoulders: List<F64>,
  hips: List<F64>,
  upper_arm: List<F64>,
  forearm: List<F64>,
  thigh: List<F64>,
  shin: List<F64>,
}

// The Parrot school flaps, swoops and wades.
const parrot_routine = Routine {
  head: [-24, 20, 4],
  shoulders: [-34, 26, -16, 38],
  hips: [28, -28],
  upper_arm: [150, 120, 165, 135, -45, 155, 140, 70, 95, 55, 90],
  forearm: [35, -35, 70, -15, 20],
  thigh: [40, -8, 88, -20, 18],
  shin: [-70, 5, -105, -25],
}

// The Pineapple school is all spikes and elbows.
const pineapple_routine = Routine {
  head: [22, -22],
  shoulders: [22, -22, 30, -12, 12, -30],
  hips: [-38, 38, -24, 32],
  upper_arm: [165, 115, 150, 105, 170, -50, 130, 160, 120, 60, 100, 45, 85, 65, 20],
  forearm: [80, -25, 100, 10, -45, 55, 0],
  thigh: [62, -24, 30, 4, 100, -14, 20],
  shin: [-100, 15, -50, -5, -75],
}

// Together they have a proper samba, in which he looks as if he meant it.
const shared_routine = Routine {
  head: [8, -8],
  shoulders: [14, -14],
  hips: [32, -32],
  upper_arm: [150, 125, 150, 125, 150, 125, 150, 125, 95, 60, 95, 60, 95, 60],
  forearm: [-18, 28],
  thigh: [2, 42],
  shin: [0, -72],
}

pub fn angle(beat: Beat, part: Part) -> F64 {
  claim result.abs() <= match part {
    :hips => 38.0
    :left_upper_arm | :right_upper_arm => 170.0
    else => 105.0
  }

  if beat.shared_number is some(number) { return shared_routine.angle(number, part) }
  match beat.school {
    :parrot => parrot_routine.angle(beat.number, part)
    :pineapple => pineapple_routine.angle(beat.number, part)
  }
}

// A part never sticks. Each beat asks it for an angle that's plainly not the one before.
pub proof fn every_beat_moves(beat: Beat, next: Beat, part: Part) {
  require follows(next, beat), (next.shared_number else next.number) < Int.max_value()

  claim (angle(next, part) - angle(beat, part)).abs() >= 10.0

  prove shared_routine.is_varied(), parrot_routine.is_varied(), pineapple_routine.is_varied()

  if beat.shared_number is some(number) {
    routine_moves(shared_routine, number, part)
  } else {
    routine_moves(parrot_routine, beat.number, part)
    routine_moves(pineapple_routine, beat.number, part)
  }
}

spec fn follows(next: Beat, beat: Beat) -> Bool {
  match (beat.shared_number, next.shared_number) {
    (none, none) => next.school == beat.school and next.number == beat.number + 1
    (some(earlier), some(later)) => later == earlier + 1
    else => false
  }
}

// His right side is a step ahead of his left.
fn Routine.angle(self, number: Int, part: Part) -> F64 {
  match part {
    :head => step(@head, number)
    :shoulders => step(@shoulders, number)
    :hips => step(@hips, number)
    :left_upper_arm => step(@upper_arm, number)
    :left_forearm => step(@forearm, number)
    :left_thigh => step(@thigh, number)
    :left_shin => step(@shin, number)
    :right_upper_arm => step(@upper_arm, number + 1)
    :right_forearm => step(@forearm, number + 1)
    :right_thigh => step(@thigh, number + 1)
    :right_shin => step(@shin, number + 1)
  }
}

fn step(angles: [F64], number: Int) -> F64 { angles[number.floor_mod(angles.size)] }

test "in unison, it doesn't matter which school holds a part" (part: Part, number: u16) {
  expect angle(Beat { school: :parrot, number: 3, shared_number: number }, part)
    == angle(Beat { school: :pineapple, number: 8, shared_number: number }, part)
}

test "each of the first 200 beats asks every part for a new angle, apart or in unison" {
  school = each(School.parrot, School.pineapple)
  is_shared = each(false, true)
  beats = List.filled_by(201, number => {
    Beat { school, number, shared_number: if is_shared { some(number) } else { none } }
  })

  for number in 1..=200 {
    for part in Part.all {
      expect angle(beats[number], part) != angle(beats[number - 1], part)
    }
  }
}
