import random
import ./anatomy { Limb, Part, part_count }
import ./parade { Parade }
import ./point { point }
import ./pose { Pose }
import ./pulse { Pulse, Touch }
import ./rhythm { Beat }
import ./school { School }
import ./signal { Signal }
import ./street
import ./ticks { ticks_per_second }
import ./traffic { Traffic }
import ./trot { Spot }

pub const middle = Spot.nearest(street.middle)

// He stands to attention, apart from these joints.
pub fn posed(bends: [(Part, F64)], topple: F64 = 0.0) -> Pose {
  var angles = [0.0; part_count]
  for (part, angle) in bends { angles[Int(part)] = angle }
  Pose(angles, topple: topple)
}

// Any pose at all, for a test to take as a parameter.
pub data DrawnPose { degrees: [i8; part_count], topple: i8 }

// `stretch` widens each drawn angle, which is at most 128 degrees. A joint in `fixed` ignores its
// own.
pub fn DrawnPose.pose(self, stretch: F64 = 1.5, fixed: [(Part, F64)] = []) -> Pose {
  bends = Part.all.map(part => (part, F64(@degrees[Int(part)]) * stretch))
  posed(bends + fixed, topple: F64(@topple))
}

// Sends a real ring out to a limb that's this far from the drums.
pub fn touch_on(limb: Limb, school: School, distance: F64 = 300.0, number: Int = 1) -> Touch {
  var tips = [point(9000, 9000); 4]
  tips[Int(limb)] = street.drums_of(school) + point(distance, 0)
  var pulse = Pulse(Beat { school, number })
  while pulse.is_visible() {
    if pulse.spread(tips) is some(touch) { return touch }
  }

  panic("the limb is out of range")
}

pub fn lead(edit parade: Parade, goal: Spot, seconds: Int) {
  for _ in 0..seconds * ticks_per_second { parade.tick(goal) }
}

// His goal in each tick of a minute, in which the pointer jumps every second or two.
pub fn drawn_walk(seed: Int) -> List<Spot> {
  var draws = random.new(u64(seed)), goal = middle, goals = List<Spot>()
  for _ in 0..60 * ticks_per_second {
    if draws.below(200) == 0 {
      goal = Spot.nearest(point(draws.float() * street.width, draws.float() * street.height))
    }

    goals.push(goal)
  }

  goals
}

pub fn signs(parade: Parade) -> List<Signal> {
  School.all.map(school => parade.traffic.truck(school).signal)
}

pub fn positions(traffic: Traffic) -> List<F64> {
  School.all.map(school => traffic.position(school))
}

// From two seconds after unison, this player whistles whenever there's no break and both signs have
// said advance for a second.
pub type Player { unison_ticks: Int = 0, green_ticks: Int = 0 }

pub fn Player.new() -> Player { Player {} }

// It has to be asked after every tick.
pub fn Player.whistles(edit self, parade: Parade) -> Bool {
  @unison_ticks = if parade.rhythm.is_in_unison() { @unison_ticks + 1 } else { 0 }
  @green_ticks = if signs(parade) == [:advance, :advance] { @green_ticks + 1 } else { 0 }
  @unison_ticks >= 240 and @green_ticks >= 120 and not parade.is_on_break()
}

// Plays in the circle until `is_done`, which has to be within three minutes.
pub fn play_until(edit parade: Parade, is_done: fn(Parade) -> Bool) {
  var player = Player()
  for _ in 0..180 * ticks_per_second {
    if is_done(parade) { return }
    parade.tick(middle)
    if player.whistles(parade) { parade.blow_whistle() }
  }

  panic("it took over three minutes")
}
