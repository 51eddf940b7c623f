// How a pulse that has reached the warden travels inward, and which school gets each part of him.
import ./anatomy { Part, deepest, depth, part_count }
import ./pulse { Touch }
import ./school { School }

pub const ticks_per_joint = 8

// A hold outlasts the slowest beat, so that a part stays with a school that keeps reaching it.
pub const hold_ticks = 130

// A pulse weakens with each unit of street that it crosses, and by this much more at each joint.
const loss_per_joint = 150

// A pulse on its way through his body, which will get `reach` joints deep.
pub data Tremor { touch: Touch, reach: Int, age: Int = 0 }

// A school's hold on one part, and the pulse that it came from.
pub data Hold { touch: Touch, age: Int = 0 }

pub type Nerves { pub readonly tremors: List<Tremor>, holds: [Hold?; part_count] }

pub fn Nerves.new() -> Nerves { Nerves { tremors: [], holds: [none; part_count] } }

pub fn Nerves.hold_on(self, part: Part) -> Hold? { @holds[Int(part)] }

pub fn Nerves.owner(self, part: Part) -> School? { @hold_on(part)?.touch.beat.school }

pub fn Nerves.count_held(self, school: School) -> Int {
  Part.all.count(part => @owner(part) == school)
}

pub fn Nerves.is_shared(self) -> Bool { School.all.all(school => @count_held(school) > 0) }

// Whether one school holds the first part, and its rival holds the second.
pub fn Nerves.is_split(self, first: Part, second: Part) -> Bool {
  @owner(first) is some(one) and @owner(second) is some(other) and one != other
}

// A school gets only as deep as the number of parts that it already holds, so it takes him over a
// beat at a time.
pub fn Nerves.feel(edit self, touch: Touch) {
  claim identical(@holds, old @holds)
  claim identical(
    @tremors,
    old @tremors + [Tremor { touch, reach: @count_held(touch.beat.school) }],
  )

  @tremors.push(Tremor { touch, reach: @count_held(touch.beat.school) })
}

// Whether this is the tick in which the tremor gets to the part.
spec fn arrives(tremor: Tremor, part: Part) -> Bool {
  tremor.age == depth(tremor.touch.limb, part) * ticks_per_joint
}

spec fn Nerves.is_held_by(self, part: Part, touch: Touch) -> Bool {
  @hold_on(part) is some(hold) and identical(hold.touch, touch)
}

// Whether a touch is anywhere in him, either on its way or holding a part.
pub spec fn Nerves.carries(self, touch: Touch) -> Bool {
  (any tremor in @tremors { identical(tremor.touch, touch) })
    or (any part: Part { @is_held_by(part, touch) })
}

pub fn Nerves.tick(edit self) {
  claim every touch: Touch {
    if @carries(touch) { (old self).carries(touch) }
  }

  // A part is taken only by a pulse that he has felt, just as that pulse gets there from its limb.
  claim every part: Part {
    if @hold_on(part) is some(hold) {
      (old self).is_held_by(part, hold.touch) or any tremor in old @tremors {
        identical(tremor.touch, hold.touch) and arrives(tremor, part)
      }
    }
  }

  @loosen_holds()
  for tremor in copy @tremors { @conduct(tremor) }
  for edit tremor in @tremors { tremor.age += 1 }
  @tremors.retain(tremor => tremor.age <= deepest * ticks_per_joint)
}

fn Nerves.loosen_holds(edit self) {
  for edit slot in @holds {
    hold = slot else continue
    slot = if hold.age < hold_ticks { some(Hold { ..hold, age: hold.age + 1 }) } else { none }
  }
}

fn Nerves.conduct(edit self, tremor: Tremor) {
  for part in Part.all {
    joints = depth(tremor.touch.limb, part)
    if joints > tremor.reach or tremor.age != joints * ticks_per_joint { continue }
    if @yields(part, tremor.touch) { @holds[Int(part)] = Hold { touch: tremor.touch } }
  }
}

fn Nerves.yields(self, part: Part, touch: Touch) -> Bool {
  hold = @hold_on(part) else return true
  hold.touch.beat.school == touch.beat.school or loss(touch, part) < loss(hold.touch, part)
}

fn loss(touch: Touch, part: Part) -> F64 {
  touch.radius + F64(depth(touch.limb, part) * loss_per_joint)
}
