// The whole warden: where he is, who holds what, and the pose that results.
import ./anatomy { Limb, Part }
import ./balance { Balance, Pull }
import ./gait { Gait }
import ./joints { Joints }
import ./nerves { Nerves }
import ./official { Official }
import ./point { Point }
import ./pose { Pose }
import ./pulse { Tips, Touch }
import ./signal { Signal }
import ./trot { Spot }

const remembered_ticks = 28

pub type Warden {
  pub readonly spot: Spot,
  pub readonly nerves: Nerves = Nerves(),
  pub readonly balance: Balance = Balance(),
  pub readonly joints: Joints = Joints(),
  pub readonly pose: Pose = Pose.at_attention(),
  pub readonly official: Official? = none,
  recent_poses: List<Pose> = [Pose.at_attention()],
  distance_trotted: F64 = 0.0,
  fall_direction: F64 = 1.0,
}
  // A Spot leaves this much room round him, so he stays in the picture.
  claim @pose.is_within_reach()

  // No signal is official while he's down.
  claim @official is none or @balance.ticks_until_up == 0

pub fn Warden.new(spot: Spot) -> Warden { Warden { spot } }

pub fn Warden.feet(self) -> Point { @spot.point() }

pub fn Warden.tips(self) -> Tips {
  claim every limb: Limb { identical(result[Int(limb)], @feet() + @pose.limb(limb).tip) }

  var tips = [@feet(); 4]
  for limb in Limb.all { tips[Int(limb)] += @pose.limb(limb).tip }
  tips
}

// His poses of about a quarter and an eighth of a second ago.
pub fn Warden.run_up(self) -> [Pose; 2] {
  [@recent_poses[0], @recent_poses[@recent_poses.size / 2]]
}

pub fn Warden.make_signals_official(edit self) {
  claim @has_heard_whistle(old self)

  if @balance.stance() != :upright { return }
  @official = Official {
    parrot: Signal.seen(@pose, :parrot),
    pineapple: Signal.seen(@pose, :pineapple),
  }
}

// If he's on his feet, just what his gloves say has become official. Nothing else has changed.
pub spec fn Warden.has_heard_whistle(self, before: Warden) -> Bool {
  identical(self, Warden { ..before, official: @official }) and match @official {
    none => before.balance.ticks_until_up > 0
    some(official) => official.age == 0
      and official.parrot == Signal.shown_to(:parrot, before.pose)
      and official.pineapple == Signal.shown_to(:pineapple, before.pose)
  }
}

// No signals become official by themselves. Once they are, they last 360 ticks or until he falls.
pub spec fn Warden.has_kept_official_signals(self, before: Warden) -> Bool {
  was = before.official else return @official is none
  official = @official else return was.age == 360 or @balance.ticks_until_up > 0
  official.parrot == was.parrot
    and official.pineapple == was.pineapple
    and official.age == was.age + 1
}

// Each joint has swung toward what its hold and his trot, or else an official signal, ask of it.
// His pose is that of his joints, tipped by any fall.
pub spec fn Warden.is_moved_only_by_holds_trot_and_signal(self, before: Warden) -> Bool {
  step = @spot.offset_from(before.spot)
  @joints.have_followed(before.joints, @nerves, Gait(step, @distance_trotted), @official)
    and identical(@pose, Pose(@joints.angles(), topple: @balance.topple() * @fall_direction))
}

pub fn Warden.tick(edit self, goal: Spot, touches: [Touch], do_tempos_clash: Bool) {
  // He follows even when he's flat on his back.
  claim @spot == goal or @spot.gap(goal) < old @spot.gap(goal)
  claim if old @balance.ticks_until_up > 0 {
    @balance.ticks_until_up == old @balance.ticks_until_up - 1
  }

  // Nothing gets into him but the touches that he's given.
  claim every touch: Touch {
    if @nerves.carries(touch) {
      (old @nerves).carries(touch) or any given in touches { identical(given, touch) }
    }
  }

  claim every part: Part { @nerves.has_spread_inward(old @nerves, part) }
  claim every touch in touches { @nerves.hold_on(touch.limb.outer) is not none }
  claim every touch: Touch {
    @nerves.has_counted_down(old @nerves, touch) or any given in touches { identical(given, touch) }
  }

  // While he stands still with no official signal, a joint that no school holds stays at rest.
  claim every part: Part {
    if old @spot == goal
        and old @official is none
        and (old @joints).is_at_rest(part)
        and @nerves.hold_on(part) is none {
      @joints.is_at_rest(part)
    }
  }

  claim @is_moved_only_by_holds_trot_and_signal(old self)
  claim @has_kept_official_signals(old self)

  before = @spot
  @spot = @spot.step_toward(goal)
  step = @spot.offset_from(before)
  @distance_trotted += step.length()

  @nerves.feel_all(touches)
  @nerves.tick()

  if @balance.stance() == :upright {
    @fall_direction = if @pose.head.x < 0.0 { -1.0 } else { 1.0 }
  }

  @balance.tick(if do_tempos_clash { pull_on(@nerves) } else { 0 })
  if @official is some(official) {
    @official = if @balance.stance() == :upright { official.a_tick_later() } else { none }
  }

  @joints.tick(@nerves, Gait(step, @distance_trotted), @official)

  if @recent_poses.size == remembered_ticks { _ = @recent_poses.remove(0) }
  @recent_poses.push(@pose)
  @pose = Pose(@joints.angles(), topple: @balance.topple() * @fall_direction)
}

fn pull_on(nerves: Nerves) -> Pull {
  if nerves.is_split(:left_shin, :right_shin) { return 3 }
  if nerves.is_shared() { 2 } else { 0 }
}
