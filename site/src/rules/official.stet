// The two signals that a whistle has made official, and how his arms give them.
import json { Json }
import ./anatomy { Part }
import ./school { School }
import ./signal { Signal, arm_watched_by }
import ./ticks { ticks_per_second }

const official_ticks = 3 * ticks_per_second

type Age = Int where 0 <= it <= official_ticks

pub data Official is Json { parrot: Signal, pineapple: Signal, age: Age = 0 }

pub fn Official.signal(self, school: School) -> Signal {
  if school == :parrot { @parrot } else { @pineapple }
}

pub fn Official.a_tick_later(self) -> Official? {
  if @age < official_ticks { some(Official { ..self, age: @age + 1 }) } else { none }
}

// The school whose driver watches this part, if it's part of an arm.
pub table watcher_of(part: Part) -> School? {
  :left_upper_arm or :left_forearm   => some(:parrot)
  :right_upper_arm or :right_forearm => some(:pineapple)
  else                               => none
}

// The angles of the upper arm and the forearm. Each puts the glove far from any other signal.
table regulation_arm(signal: Signal) -> (F64, F64) {
  :advance => (132.0, 36.0)
  :wait    => (-4.0, 0.0)
  :back_up => (78.0, 0.0)
}

// The angle that's asked of a part of an arm, when `lean` is asked of his shoulders. An arm slants
// by half of their lean, and all of his joints are alike, so asking for that back keeps it steady.
pub fn Official.angle(self, part: Part, lean: F64) -> F64? {
  claim (result is none) == (watcher_of(part) is none)
  claim if result is some(angle) and lean.abs() <= 137.0 { angle.abs() <= 201.0 }

  school = try watcher_of(part)
  arm = arm_watched_by(school)
  (upper, fore) = regulation_arm(@signal(school))
  if part == arm.inner { upper + lean * 0.5 * arm.outward } else { fore }
}
