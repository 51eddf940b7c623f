// The card's twelve procedures, and what has to be happening for a pose to illustrate each.
import ./anatomy { Part, part_count }
import ./school { School }
import ./signal { Signal }
import ./snapshot { Snapshot }

// A blank panel shows its hint, and a filled one shows its caption.
pub table Procedure | caption: Str                                       | hint: Str {
  first_contact     | "Locate the nearest samba. It may be inside you."  | "Let a pulse reach him."
  all_parrot        | "If taken by the Parrot, flap normally."           | "Lead him over to the green drums."
  all_pineapple     | "If taken by the Pineapple, remain spiky."         | "Lead him over to the pink drums."
  split_waist       | "Hips and shoulders may use separate exits."       | "Stand him between the schools."
  split_arms        | "Fit one samba to each arm before helping others." | "Between the schools, at the very front."
  split_legs        | "Legs may have shifted during the parade."         | "Between the schools, up by the floats."
  wave_on           | "Wave both floats on. There is plenty of room."    | "Whistle when both hands are up."
  send_back         | "Send both floats back, as you always intended."   | "Whistle when both arms are out."
  nosing            | "Insert parrot into pineapple until it clicks."    | "Whistle both floats on, in one lane."
  brace             | "Adopt the brace position. Continue to direct traffic." | "Let both schools pull until he gives."
  recover           | "Return warden to the upright position."           | "What goes down must get up."
  unison            | "You are now the samba. No further action is needed." | "Keep him dancing in the circle."
}

const fling_ticks = 24
const settling_ticks = 60

pub const procedure_count = 12
expect Procedure.all.size == procedure_count

pub fn Procedure.number(self) -> Int { Int(self) + 1 }

// These may be over before the camera is ready, so their first picture doesn't wait for it.
pub fn Procedure.is_fleeting(self) -> Bool { self is :first_contact | :nosing | :brace | :recover }

// An official signal is too steady to have a peak, so its first picture doesn't wait for one.
pub fn Procedure.is_posed_for(self, shot: Snapshot) -> Bool {
  self is :wave_on | :send_back
    and shot.official is some(official)
    and official.age >= settling_ticks
}

spec fn Procedure.is_caption_true_of(self, shot: Snapshot) -> Bool {
  signals = (shot.traffic.truck(:parrot).signal, shot.traffic.truck(:pineapple).signal)
  match self {
    :first_contact => any part: Part { shot.nerves.hold_on(part) is not none }
    :all_parrot => every part: Part { shot.nerves.owner(part) == :parrot }
    :all_pineapple => every part: Part { shot.nerves.owner(part) == :pineapple }
    :split_waist => has_one_each(shot, :hips, :shoulders)
    :split_arms => has_one_each(shot, :left_forearm, :right_forearm)
    :split_legs => has_one_each(shot, :left_shin, :right_shin)
    :wave_on => signals == (Signal.advance, Signal.advance)
    :send_back => signals == (Signal.back_up, Signal.back_up)
    :nosing => shot.traffic.is_nosing
    :brace => shot.stance == :lying
    :recover => shot.stance == :rising
    :unison => shot.is_in_unison
  }
}

spec fn has_one_each(shot: Snapshot, one: Part, other: Part) -> Bool {
  every school: School {
    shot.nerves.owner(one) == school or shot.nerves.owner(other) == school
  }
}

pub fn Procedure.is_shown_by(self, shot: Snapshot) -> Bool {
  claim if result { @is_caption_true_of(shot) }

  nerves = shot.nerves
  if shot.stance != :upright and self is not :brace | :recover { return false }
  match self {
    :first_contact => is_just_starting(shot)
    :all_parrot => nerves.count_held(:parrot) == part_count
    :all_pineapple => nerves.count_held(:pineapple) == part_count
    :split_waist => nerves.is_split(:hips, :shoulders)
    :split_arms => nerves.is_split(:left_forearm, :right_forearm)
    :split_legs => nerves.is_split(:left_shin, :right_shin)
    :wave_on => are_both_told(shot, :advance)
    :send_back => are_both_told(shot, :back_up)
    :nosing => shot.traffic.is_nosing
    :brace => shot.stance == :lying
    :recover => shot.stance == :rising and 20.0 < shot.topple < 40.0
    :unison => shot.is_in_unison and nerves.is_shared()
  }
}

// Only a few parts are held, and one has had time to fling itself out.
fn is_just_starting(shot: Snapshot) -> Bool {
  holds = Part.all.filter_map(part => shot.nerves.hold_on(part))
  holds.size <= 3 and holds.any(hold => hold.age >= fling_ticks)
}

fn are_both_told(shot: Snapshot, signal: Signal) -> Bool {
  School.all.all(school => shot.traffic.truck(school).signal == signal)
}
