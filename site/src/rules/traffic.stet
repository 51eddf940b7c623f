// The two floats, which do as they're signaled, and share one lane until unison opens another.
import json { Json }
import ./school { School }
import ./signal { Signal }
import ./ticks { tick_seconds, ticks_per_second }

// A float's progress from its own end of the street is in hundredths of a unit. Without a second
// lane it stops at the line. At the far edge it's through, and drives on until it's out of sight.
const starting_place = 3_000
const stop_line = 21_000
const far_edge = 77_500
const out_of_sight = far_edge + 25_000
const round_the_corner = -47_500

const top_speed = 72
const acceleration = 3
const leaving_speed = 200

const lane_change_ticks = 180

// Once both are through, they have this long to go round the block. They're out of sight when they
// change ends, which is with `turning_point` ticks left.
pub const celebration_ticks = 5 * ticks_per_second
const turning_point = 470

// The parrot's beak is in the pineapple when their progress adds up to this.
const lane_length = 29_000

// They have to come this far apart before they can bump again.
const clearance = 1_500

type Progress = Int where round_the_corner <= it <= out_of_sight
type Speed = Int where 0 <= it <= top_speed

// This is 0 in one lane, and at its most in two.
type Parting = Int where 0 <= it <= lane_change_ticks
type Countdown = Int where 0 <= it <= celebration_ticks

// `sway` is how far the figure on top leans forward, in degrees.
pub data Truck is Json {
  progress: Progress = starting_place,
  signal: Signal = :wait,
  speed: Speed = 0,
  has_moved: Bool = false,
  sway: F64 = 0.0,
  sway_speed: F64 = 0.0,
}

pub fn Truck.is_through(self) -> Bool { @progress >= far_edge }

pub type Traffic {
  parrot: Truck = Truck {},
  pineapple: Truck = Truck {},
  pub readonly is_nosing: Bool = false,
  pub readonly ticks_since_bump: Int? = none,
  pub readonly parting: Parting = 0,
  pub readonly ticks_until_round: Countdown = 0,
}
  // The floats can meet, but get by each other only in separate lanes.
  claim @parting == lane_change_ticks or @parrot.progress + @pineapple.progress <= lane_length

  // A round lasts until both are through, and then each keeps to its timetable.
  claim @ticks_until_round > 0 or not (@parrot.is_through() and @pineapple.is_through())
  claim @parrot.is_on_time(@ticks_until_round) and @pineapple.is_on_time(@ticks_until_round)
  claim if 0 < @ticks_until_round <= turning_point { @parting <= max(@ticks_until_round - 290, 0) }

spec fn Truck.is_on_time(self, ticks_left: Countdown) -> Bool {
  if ticks_left == 0 { return @progress >= 0 }
  if ticks_left <= turning_point { return @progress == homeward(ticks_left) }
  @progress >= min(far_edge + leaving_speed * (celebration_ticks - ticks_left), out_of_sight)
}

pub Traffic is Json

pub fn Traffic.new() -> Traffic { Traffic {} }

pub fn Traffic.truck(self, school: School) -> Truck {
  if school == :parrot { @parrot } else { @pineapple }
}

// Whether both floats are through, and the next round has yet to start.
pub fn Traffic.is_cleared(self) -> Bool { @ticks_until_round > 0 }

pub fn Traffic.heeds_him(self, school: School) -> Bool {
  not @is_cleared() and not @truck(school).is_through()
}

pub fn Traffic.has_two_lanes(self) -> Bool { @parting == lane_change_ticks }

// How far the floats have eased apart, from 0 in one lane to 1 in two.
pub fn Traffic.separation(self) -> F64 {
  done = F64(@parting) / F64(lane_change_ticks)
  done * done * (3.0 - 2.0 * done)
}

fn Traffic.room(self) -> Int { lane_length - @parrot.progress - @pineapple.progress }

// The x of the middle of a float.
pub fn Traffic.position(self, school: School) -> F64 {
  progress = F64(@truck(school).progress) / 100.0
  if school == :parrot { 225.0 + progress } else { 775.0 - progress }
}

// In a round, each float moves the way that it's signaled, and no faster than 0.72 a tick, or twice
// that in reverse. Only without a second lane can the line or the other float stop it. Once it's
// through, it drives off whatever it's told.
pub spec fn Traffic.has_obeyed(self, before: Traffic, school: School, signal: Signal) -> Bool {
  (was, truck) = (before.truck(school), @truck(school))
  step = truck.progress - was.progress
  is_stopped = not @has_two_lanes() and (@gap() == 0 or was.progress >= stop_line)
  truck.signal == signal
    and truck.has_moved == (step != 0)
    and if before.is_cleared() {
      @has_not_jumped(before, school)
    } else if was.is_through() {
      0 < step <= 200 or (step == 0 and truck.progress == out_of_sight)
    } else {
      match signal {
        :wait => step == 0
        :back_up => -144 <= step < 0 or (step == 0 and truck.progress == 0)
        :advance => 0 < step <= 72 or (step == 0 and is_stopped)
      }
    }
}

// A float moves by 3.6 a tick at most, except to change ends, when its middle is 250 beyond one
// edge of the picture and then 250 beyond the other.
pub spec fn Traffic.has_not_jumped(self, before: Traffic, school: School) -> Bool {
  (was, now) = (before.truck(school).progress, @truck(school).progress)
  (now - was).abs() <= 360 or (22_500 + was == 125_000 and 22_500 + now == -25_000)
}

// A round ends just when both floats are through. The next starts 600 ticks later, in one lane,
// with their middles at 255 and 745.
pub spec fn Traffic.has_kept_to_rounds(self, before: Traffic) -> Bool {
  if not before.is_cleared() {
    return @ticks_until_round
      == if @parrot.is_through() and @pineapple.is_through() { 600 } else { 0 }
  }

  @ticks_until_round == before.ticks_until_round - 1
    and (@is_cleared()
      or (@parting == 0 and @parrot.progress == 3_000 and @pineapple.progress == 3_000))
}

// In a round, unison parts the lanes, in 180 ticks. Otherwise they close if the floats face each
// other with their middles at least 260 apart, and stay as they are if not.
pub spec fn Traffic.has_changed_lanes_truly(self, before: Traffic, is_in_unison: Bool) -> Bool {
  @parting
    == if is_in_unison and not before.is_cleared() {
      min(before.parting + 1, 180)
    } else if before.gap() >= 0 {
      max(before.parting - 1, 0)
    } else {
      before.parting
    }
}

// How far apart the floats are, in hundredths of a unit. Their middles start 550 apart at the ends
// of the lane, and are 260 apart when they touch.
pub spec fn Traffic.gap(self) -> Int { 55_000 - @parrot.progress - @pineapple.progress - 26_000 }

// They're nosing from when they touch in one lane, until they're over 15 apart or begin to leave
// that lane, and at no other time.
pub spec fn Traffic.is_nosing_truly(self, before: Traffic) -> Bool {
  @is_nosing == (@parting == 0 and (@gap() == 0 or (before.is_nosing and @gap() <= 1_500)))
}

// More progress is nearer the other school. Without a second lane, the floats' middles stay at
// least 259 apart.
pub proof fn progress_is_forward(before: Traffic, after: Traffic, school: School) {
  claim if after.truck(school).progress > before.truck(school).progress {
    if school == :parrot {
      after.position(school) > before.position(school)
    } else {
      after.position(school) < before.position(school)
    }
  }

  claim after.has_two_lanes() or after.position(:pineapple) - after.position(:parrot) >= 259.0
}

pub proof fn gap_is_as_drawn(traffic: Traffic) {
  spec apart = traffic.position(:pineapple) - traffic.position(:parrot)
  claim (apart - 260.0 - F64(traffic.gap()) / 100.0).abs() < 0.001
}

pub proof fn through_is_the_far_edge(traffic: Traffic) {
  claim if traffic.truck(:parrot).is_through() {
    traffic.position(:parrot) > 999.995
  } else {
    traffic.position(:parrot) < 999.995
  }

  claim if traffic.truck(:pineapple).is_through() {
    traffic.position(:pineapple) < 0.005
  } else {
    traffic.position(:pineapple) > 0.005
  }
}

pub fn Traffic.tick(
  edit self,
  for_parrot: Signal,
  for_pineapple: Signal,
  is_in_unison: Bool = false,
) {
  claim @has_obeyed(old self, :parrot, for_parrot)
  claim @has_obeyed(old self, :pineapple, for_pineapple)
  claim @has_changed_lanes_truly(old self, is_in_unison)
  claim @is_nosing_truly(old self) and @has_kept_to_rounds(old self)
  claim @has_not_jumped(old self, :parrot) and @has_not_jumped(old self, :pineapple)

  if @is_cleared() {
    @go_round_the_block(for_parrot, for_pineapple)
  } else {
    @change_lanes(is_in_unison)
    @drive(for_parrot, for_pineapple)
  }

  @look_for_bump()
}

fn Traffic.change_lanes(edit self, is_in_unison: Bool) {
  proved require not (is_in_unison and @is_cleared())

  if is_in_unison {
    @parting = min(@parting + 1, lane_change_ticks)
  } else if @room() >= 0 {
    @parting = max(@parting - 1, 0)
  }
}

fn Traffic.drive(edit self, for_parrot: Signal, for_pineapple: Signal) {
  proved require not @is_cleared()

  // The Pineapple moves first, unless the Parrot is backing up and leaves it room to follow.
  (is_parrot_first, has_two_lanes) = (for_parrot == :back_up, @has_two_lanes())
  if is_parrot_first {
    @parrot = @parrot.driven(for_parrot, @pineapple, has_two_lanes)
  }

  @pineapple = @pineapple.driven(for_pineapple, @parrot, has_two_lanes)
  if not is_parrot_first {
    @parrot = @parrot.driven(for_parrot, @pineapple, has_two_lanes)
  }

  if @parrot.is_through() and @pineapple.is_through() { @ticks_until_round = celebration_ticks }
}

// Between rounds the floats keep to a timetable, and not even unison keeps their lanes apart.
fn Traffic.go_round_the_block(edit self, for_parrot: Signal, for_pineapple: Signal) {
  proved require @is_cleared()

  @change_lanes(false)
  @ticks_until_round -= 1
  @parrot = @parrot.round_the_block(for_parrot, @ticks_until_round)
  @pineapple = @pineapple.round_the_block(for_pineapple, @ticks_until_round)
}

fn Traffic.look_for_bump(edit self) {
  @ticks_since_bump = @ticks_since_bump.map(ticks => ticks + 1)
  if @parting > 0 or @room() > clearance { @is_nosing = false }
  if @parting == 0 and @room() == 0 and not @is_nosing { @bump() }
}

fn Traffic.bump(edit self) {
  @is_nosing = true
  @ticks_since_bump = 0
  @parrot.sway_speed += 45.0
  @pineapple.sway_speed -= 110.0
}

fn Truck.driven(self, signal: Signal, other: Truck, has_two_lanes: Bool) -> Truck {
  require has_two_lanes or @progress + other.progress <= lane_length

  if @is_through() { return @driven_off(signal) }
  run_up = if signal == @signal { @speed } else { 0 }
  speed = if signal == :wait { 0 } else { min(run_up + acceleration, top_speed) }
  progress = match signal {
    :advance => @progress + min(speed, @room_before(other, has_two_lanes))
    :wait => @progress

    // They reverse in a fluster, which leaves room for a good run at the next bump.
    :back_up => max(@progress - speed * 2, 0)
  }

  Truck { ..@moved_to(progress, signal), speed }
}

// How far a float may advance. One that's beyond the line when its lane closes stays where it is.
fn Truck.room_before(self, other: Truck, has_two_lanes: Bool) -> Int {
  if has_two_lanes { return top_speed }
  min(lane_length - @progress - other.progress, max(stop_line - @progress, 0))
}

fn Truck.driven_off(self, signal: Signal) -> Truck {
  @moved_to(min(@progress + leaving_speed, out_of_sight), signal)
}

fn Truck.round_the_block(self, signal: Signal, ticks_left: Countdown) -> Truck {
  if ticks_left > turning_point { return @driven_off(signal) }

  // Changing ends mustn't set the figure swaying.
  if ticks_left == turning_point {
    return Truck { progress: round_the_corner, signal, has_moved: true }
  }

  @moved_to(homeward(ticks_left), signal)
}

// Where a float is on its way back in. It waits round the corner, and then brakes all the way.
fn homeward(ticks_left: Countdown) -> Progress {
  max(starting_place - ticks_left * ticks_left * 5 / 8, round_the_corner)
}

fn Truck.moved_to(self, progress: Progress, signal: Signal) -> Truck {
  // The figure is top-heavy, and is left behind when the truck moves.
  lean = F64(@progress - progress) * 0.05
  sway_speed = @sway_speed + ((lean - @sway) * 45.0 - @sway_speed * 3.5) * tick_seconds
  Truck {
    progress,
    signal,
    speed: 0,
    has_moved: progress != @progress,
    sway: @sway + sway_speed * tick_seconds,
    sway_speed,
  }
}
