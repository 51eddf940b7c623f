// The two floats, which share one lane and do as they're signaled.
import json { Json }
import ./school { School }
import ./signal { Signal }
import ./ticks { tick_seconds }

// A float's progress from its own end of the street is in hundredths of a unit.
const furthest = 21_000
const top_speed = 72
const acceleration = 3

// The parrot's beak is in the pineapple when their progress adds up to this.
const lane_length = 29_000

// They have to come this far apart before they can bump again.
const clearance = 1_500

type Progress = Int where 0 <= it <= furthest
type Speed = Int where 0 <= it <= top_speed

// `sway` is how far the figure on top leans forward, in degrees.
pub data Truck is Json {
  progress: Progress = 3_000,
  signal: Signal = :wait,
  speed: Speed = 0,
  has_moved: Bool = false,
  sway: F64 = 0.0,
  sway_speed: F64 = 0.0,
}

// What it did in the latest tick, as a report puts it.
pub fn Truck.doing(self) -> Str {
  match @signal {
    :advance => if @has_moved { "advancing" } else { "trying to advance" }
    :wait => "waiting"
    :back_up => if @has_moved { "reversing" } else { "trying to reverse" }
  }
}

pub type Traffic {
  parrot: Truck = Truck {},
  pineapple: Truck = Truck {},
  pub readonly is_nosing: Bool = false,
  pub readonly ticks_since_bump: Int? = none,
}
  // The floats can meet, but never pass through each other.
  claim @parrot.progress + @pineapple.progress <= lane_length

pub Traffic is Json

pub fn Traffic.new() -> Traffic { Traffic {} }

pub fn Traffic.truck(self, school: School) -> Truck {
  if school == :parrot { @parrot } else { @pineapple }
}

fn Traffic.room(self) -> Int { lane_length - @parrot.progress - @pineapple.progress }

// The x of the middle of a float.
pub fn Traffic.position(self, school: School) -> F64 {
  progress = F64(@truck(school).progress) / 100.0
  if school == :parrot { 225.0 + progress } else { 775.0 - progress }
}

spec fn obeys(before: Truck, after: Truck, signal: Signal, room: Int) -> Bool {
  after.signal == signal
    and after.has_moved == (after.progress != before.progress)
    and match signal {
      :wait => after.progress == before.progress
      :back_up => after.progress < before.progress or after.progress == 0
      :advance => after.progress > before.progress
        or (after.progress == before.progress and (room == 0 or after.progress == furthest))
    }
}

// Each float moves the way that it's signaled, unless the lane ends or the other is in the way.
pub spec fn Traffic.has_obeyed(self, before: Traffic, school: School, signal: Signal) -> Bool {
  obeys(before.truck(school), @truck(school), signal, @room())
}

// How far apart the floats are, in hundredths of a unit. Their middles start 550 apart at the ends
// of the lane, and are 260 apart when they touch.
pub spec fn Traffic.gap(self) -> Int { 55_000 - @parrot.progress - @pineapple.progress - 26_000 }

// They're nosing from when they touch until they're over 15 apart, and at no other time.
pub spec fn Traffic.is_nosing_truly(self, before: Traffic) -> Bool {
  @is_nosing == (@gap() == 0 or (before.is_nosing and @gap() <= 1_500))
}

// More progress is nearer the other school, and the floats' middles stay at least 259 apart.
pub proof fn progress_is_forward(before: Traffic, after: Traffic, school: School) {
  claim if after.truck(school).progress > before.truck(school).progress {
    if school == :parrot {
      after.position(school) > before.position(school)
    } else {
      after.position(school) < before.position(school)
    }
  }

  claim after.position(:pineapple) - after.position(:parrot) >= 259.0
}

pub proof fn gap_is_as_drawn(traffic: Traffic) {
  spec apart = traffic.position(:pineapple) - traffic.position(:parrot)
  claim (apart - 260.0 - F64(traffic.gap()) / 100.0).abs() < 0.001
}

pub fn Traffic.tick(edit self, for_parrot: Signal, for_pineapple: Signal) {
  claim @has_obeyed(old self, :parrot, for_parrot)
  claim @has_obeyed(old self, :pineapple, for_pineapple)
  claim @is_nosing_truly(old self)

  // A float that's backing up goes first, which lets the other follow it.
  if for_parrot == :back_up {
    @parrot = @parrot.driven(for_parrot, @room())
    @pineapple = @pineapple.driven(for_pineapple, @room())
  } else {
    @pineapple = @pineapple.driven(for_pineapple, @room())
    @parrot = @parrot.driven(for_parrot, @room())
  }

  @ticks_since_bump = @ticks_since_bump.map(ticks => ticks + 1)
  if @room() > clearance { @is_nosing = false }
  if @room() == 0 and not @is_nosing { @bump() }
}

fn Traffic.bump(edit self) {
  @is_nosing = true
  @ticks_since_bump = 0
  @parrot.sway_speed += 45.0
  @pineapple.sway_speed -= 110.0
}

fn Truck.driven(self, signal: Signal, room: Int) -> Truck {
  require room >= 0

  run_up = if signal == @signal { @speed } else { 0 }
  speed = if signal == :wait { 0 } else { min(run_up + acceleration, top_speed) }
  progress = match signal {
    :advance => min(@progress + min(speed, room), furthest)
    :wait => @progress

    // They reverse in a fluster, which leaves room for a good run at the next bump.
    :back_up => max(@progress - speed * 2, 0)
  }

  // The figure is top-heavy, and is left behind when the truck moves.
  lean = F64(@progress - progress) * 0.05
  sway_speed = @sway_speed + ((lean - @sway) * 45.0 - @sway_speed * 3.5) * tick_seconds
  Truck {
    progress,
    signal,
    speed,
    has_moved: progress != @progress,
    sway: @sway + sway_speed * tick_seconds,
    sway_speed,
  }
}
