// How a pulse that has reached the warden travels inward, and which school gets each part of him.
import json { Json }
import ./anatomy { Part, deepest, depth, part_before, part_count }
import ./pulse { Touch }
import ./school { School }

pub const ticks_per_joint = 8

// A hold outlasts the slowest beat, so that a part stays with a school that keeps reaching it.
pub const hold_ticks = 130

// A pulse weakens with each unit of street that it crosses, and by this much more at each joint.
const loss_per_joint = 150

// A pulse on its way through his body, which will get `reach` joints deep.
pub data Tremor is Json { touch: Touch, reach: Int, age: Int = 0 }

// A school's hold on one part, and the pulse that it came from.
pub data Hold is Json { touch: Touch, age: Int = 0 }

pub type Nerves { pub readonly tremors: List<Tremor>, holds: [Hold?; part_count] }
  claim every tremor in @tremors {
    0 <= tremor.age <= deepest * ticks_per_joint and tremor.reach >= 0
  }
  claim every slot in @holds {
    if slot is some(hold) { 0 <= hold.age <= hold_ticks }
  }

pub Nerves is Json

pub fn Nerves.new() -> Nerves { Nerves { tremors: [], holds: [none; part_count] } }

pub fn Nerves.hold_on(self, part: Part) -> Hold? { @holds[Int(part)] }

pub fn Nerves.owner(self, part: Part) -> School? { @hold_on(part)?.touch.beat.school }

pub fn Nerves.count_held(self, school: School) -> Int {
  Part.all.count(part => @owner(part) == school)
}

pub fn Nerves.is_shared(self) -> Bool { School.all.all(school => @count_held(school) > 0) }

// Whether one school holds the first part, and its rival holds the second.
pub fn Nerves.is_split(self, first: Part, second: Part) -> Bool {
  @owner(first) is some(one) and @owner(second) is some(other) and one != other
}

// A school gets only as deep as the number of parts that it already holds, so it takes him over a
// beat at a time.
pub fn Nerves.feel(edit self, touch: Touch) {
  claim identical(@holds, old @holds)
  claim identical(
    @tremors,
    old @tremors + [Tremor { touch, reach: @count_held(touch.beat.school) }],
  )

  @tremors.push(Tremor { touch, reach: @count_held(touch.beat.school) })
}

pub fn Nerves.feel_all(edit self, touches: [Touch]) {
  claim identical(@holds, old @holds)
  claim every touch in touches {
    any tremor in @tremors { identical(tremor.touch, touch) and tremor.age == 0 }
  }

  claim every tremor in @tremors {
    (any earlier in old @tremors { identical(earlier, tremor) })
      or any touch in touches { identical(touch, tremor.touch) }
  }

  for touch in touches { @feel(touch) }
}

// Whether this is the tick in which the tremor gets to the part.
spec fn arrives(tremor: Tremor, part: Part) -> Bool {
  tremor.age == depth(tremor.touch.limb, part) * ticks_per_joint
}

spec fn Nerves.is_held_by(self, part: Part, touch: Touch) -> Bool {
  @hold_on(part) is some(hold) and identical(hold.touch, touch)
}

// Whether a touch is anywhere in him, either on its way or holding a part.
pub spec fn Nerves.carries(self, touch: Touch) -> Bool {
  (any tremor in @tremors { identical(tremor.touch, touch) })
    or (any part: Part { @is_held_by(part, touch) })
}

// Whether a touch has at most this many ticks left in him.
pub spec fn Nerves.sheds(self, touch: Touch, within: Int) -> Bool {
  (every tremor in @tremors {
    if identical(tremor.touch, touch) {
      deepest * ticks_per_joint - tremor.age + 1 + hold_ticks < within
    }
  })
    and every part: Part {
      if @hold_on(part) is some(hold) and identical(hold.touch, touch) {
        hold_ticks - hold.age < within
      }
    }
}

pub spec fn Nerves.has_counted_down(self, before: Nerves, touch: Touch) -> Bool {
  every ticks in 1..=180 {
    if before.sheds(touch, ticks) { @sheds(touch, ticks - 1) }
  }
}

// The countdown is never over a second and a half, and at its end the touch is gone from him.
pub proof fn every_hold_ends(nerves: Nerves, touch: Touch) {
  claim nerves.sheds(touch, 180)
  claim nerves.sheds(touch, 0) == not nerves.carries(touch)
}

// A part that has changed schools is where the pulse came in, or is next to one that the school
// already held, on the side that the pulse came from.
pub spec fn Nerves.has_spread_inward(self, before: Nerves, part: Part) -> Bool {
  hold = @hold_on(part) else return true
  neighbor = part_before(hold.touch.limb, part) else return true
  before.owner(part) == hold.touch.beat.school or before.owner(neighbor) == hold.touch.beat.school
}

pub fn Nerves.tick(edit self) {
  claim every touch: Touch {
    if @carries(touch) { (old self).carries(touch) }
  }

  // A part is taken only by a pulse that he has felt, just as that pulse gets there from its limb.
  claim every part: Part {
    if @hold_on(part) is some(hold) {
      (old self).is_held_by(part, hold.touch) or any tremor in old @tremors {
        identical(tremor.touch, hold.touch) and arrives(tremor, part)
      }
    }
  }

  claim every part: Part { @has_spread_inward(old self, part) }
  claim every touch: Touch { @has_counted_down(old self, touch) }

  // A pulse never leaves the limb that it enters to itself.
  claim every tremor in old @tremors {
    if tremor.age == 0 { @hold_on(tremor.touch.limb.outer) is not none }
  }

  before = copy self
  @loosen_holds()
  for tremor in before.tremors {
    invariant every part: Part {
      if @hold_on(part) is some(hold) {
        (before.hold_on(part) is some(was)
            and identical(hold.touch, was.touch)
            and hold.age == was.age + 1)
          or any other in before.tremors {
            identical(other.touch, hold.touch) and arrives(other, part)
          }
      }
    }

    @conduct(tremor, before)
  }

  for edit tremor in @tremors { tremor.age += 1 }
  @tremors.retain(tremor => tremor.age <= deepest * ticks_per_joint)
}

fn Nerves.loosen_holds(edit self) {
  claim identical(@tremors, old @tremors)
  claim every part: Part {
    if @hold_on(part) is some(hold) {
      (old self).hold_on(part) is some(was)
        and identical(hold.touch, was.touch)
        and hold.age == was.age + 1
    }
  }

  for edit slot in @holds {
    hold = slot else continue
    slot = if hold.age < hold_ticks { some(Hold { ..hold, age: hold.age + 1 }) } else { none }
  }
}

fn Nerves.conduct(edit self, tremor: Tremor, before: Nerves) {
  claim identical(@tremors, old @tremors)
  claim if tremor.age == 0 and tremor.reach >= 0 { @hold_on(tremor.touch.limb.outer) is not none }
  claim every part: Part {
    identical(@hold_on(part), old @hold_on(part))
      or (identical(@hold_on(part), some(Hold { touch: tremor.touch }))
        and arrives(tremor, part)
        and before.has_way_to(part, tremor.touch))
  }

  for part in Part.all {
    joints = depth(tremor.touch.limb, part)
    if joints > tremor.reach or tremor.age != joints * ticks_per_joint { continue }
    if not before.has_way_to(part, tremor.touch) { continue }
    if @yields(part, tremor.touch) { @holds[Int(part)] = Hold { touch: tremor.touch } }
  }
}

// A pulse can pass through a rival's part and renew a hold beyond it, but a school never jumps a
// gap to take a new one.
fn Nerves.has_way_to(self, part: Part, touch: Touch) -> Bool {
  neighbor = part_before(touch.limb, part) else return true
  @owner(neighbor) == touch.beat.school or @owner(part) == touch.beat.school
}

fn Nerves.yields(self, part: Part, touch: Touch) -> Bool {
  hold = @hold_on(part) else return true
  hold.touch.beat.school == touch.beat.school or loss(touch, part) < loss(hold.touch, part)
}

fn loss(touch: Touch, part: Part) -> F64 {
  touch.radius + F64(depth(touch.limb, part) * loss_per_joint)
}
