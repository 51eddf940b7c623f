// Everything that happens in the street, a tick at a time.
import ./anatomy { Part }
import ./card { Card, KeptCard, is_shorter_of }
import ./point { point }
import ./procedure { Procedure }
import ./pulse { Pulse, Tips, Touch }
import ./rhythm { Beat, Link, Rhythm }
import ./round_clock { RoundClock }
import ./school { School }
import ./signal { Signal }
import ./snapshot { Snapshot }
import ./street
import ./tangle
import ./ticks { ticks_per_second }
import ./traffic { Traffic }
import ./trot { Spot }
import ./troupe { Sidesteps }
import ./warden { Warden }

// Only one school can reach him as he stands here, so the first thing to happen is easy to follow.
pub const post = Spot.nearest(point(330, 535))

// Tempos that are at least this close can't pull him over.
const safe_percent_agreed = 70

const break_ticks = 5 * ticks_per_second

pub type Parade {
  pub readonly ticks: Int = 0,
  pub readonly rhythm: Rhythm = Rhythm(),
  pub readonly pulses: List<Pulse> = [],
  pub readonly warden: Warden = Warden(post),
  pub readonly traffic: Traffic = Traffic(),
  pub readonly sidesteps: Sidesteps = Sidesteps(),
  pub readonly card: Card = Card(),
  pub readonly ticks_since_whistle: Int = break_ticks,
  round_clock: RoundClock = RoundClock(),
  glory_ticks: Int = 0,
}
  // The tempos are back at 92 and 136 by the time that the next round starts.
  claim if @traffic.is_cleared() { @rhythm.accord <= 20 * @traffic.ticks_until_round }

  // Each round has to earn its own unison, and takes 30 seconds to open its second lane.
  claim @traffic.is_cleared() or @rhythm.accord <= 3 * @round_clock.ticks
  claim if @traffic.is_cleared() or @traffic.parting > 0 { @round_clock.ticks >= 3600 }

pub fn Parade.new() -> Parade { Parade {} }

pub fn Parade.merge_card(edit self, kept: KeptCard) {
  claim @has_merged(old self, kept)

  @card.merge(kept)
}

// The card has taken in the kept one, and nothing in the street has changed.
pub spec fn Parade.has_merged(self, before: Parade, kept: KeptCard) -> Bool {
  @card.is_merger_of(before.card, kept) and identical(self, Parade { ..before, card: @card })
}

// The round's time in tenths of a second, rounded down.
pub fn Parade.clock(self) -> Int { @round_clock.tenths() }

// How far the celebrations have got, from 0 to 1. They take a second to start, and to stop.
pub fn Parade.glory(self) -> F64 { F64(@glory_ticks) / F64(ticks_per_second) }

// The whistle makes his signals official. The drummers take it as the cue for a break, and keep
// count through it.
pub fn Parade.blow_whistle(edit self) {
  claim @has_heard_whistle(old self)

  if @is_on_break() { return }
  @ticks_since_whistle = 0
  @warden.hold_signals()
}

// During a break it does nothing. Otherwise a break and his hold have begun, and nothing else.
pub spec fn Parade.has_heard_whistle(self, before: Parade) -> Bool {
  if before.is_on_break() { return identical(self, before) }
  @warden.has_heard_whistle(before.warden)
    and identical(self, Parade { ..before, ticks_since_whistle: 0, warden: @warden })
}

pub fn Parade.is_on_break(self) -> Bool { @ticks_since_whistle < break_ticks }

// In a round, he is on his feet in the circle, and each school holds a part of him.
spec fn Parade.is_dancing_midway(self) -> Bool {
  not @traffic.is_cleared()
    and street.is_midway(@warden.feet())
    and @warden.balance.ticks_until_up == 0
    and every school: School {
      any part: Part {
        @warden.nerves.hold_on(part) is some(hold) and hold.touch.beat.school == school
      }
    }
}

pub fn Parade.link(self) -> Link {
  claim (result == :dancing_midway) == @is_dancing_midway()
  claim (result == :absent) == (not @traffic.is_cleared() and not street.is_midway(@warden.feet()))
  claim (result == :between_rounds) == @traffic.is_cleared()

  if @traffic.is_cleared() { return :between_rounds }
  if not street.is_midway(@warden.feet()) { return :absent }
  is_dancing = @warden.balance.stance() == :upright and @warden.nerves.is_shared()
  if is_dancing { :dancing_midway } else { :interrupted }
}

pub fn Parade.snapshot(self) -> Snapshot {
  claim identical(result.pose, @warden.pose) and identical(result.nerves, @warden.nerves)
  claim result.tick == @ticks and result.stance == @warden.balance.stance()
  claim identical(result.traffic, @traffic) and result.is_in_unison == @rhythm.is_in_unison()
  claim result.pose.is_within_reach() and result.official == @warden.official

  Snapshot {
    tick: @ticks,
    pose: @warden.pose,
    tangle: tangle.score(@warden.pose),
    run_up: @warden.run_up(),
    nerves: @warden.nerves,
    stance: @warden.balance.stance(),
    topple: @warden.balance.topple(),
    traffic: @traffic,
    is_in_unison: @rhythm.is_in_unison(),
    official: @warden.official,
  }
}

pub fn Parade.tick(edit self, goal: Spot) {
  claim @ticks == old @ticks + 1 and @ticks_since_whistle == old @ticks_since_whistle + 1

  // Whatever else is going on, he gets nearer to the pointer, and nearer to being back on his feet.
  claim @warden.spot == goal or @warden.spot.gap(goal) < old @warden.spot.gap(goal)
  claim if old @warden.balance.ticks_until_up > 0 {
    @warden.balance.ticks_until_up == old @warden.balance.ticks_until_up - 1
  }

  // Anything new in his nerves is from a ring that lay on that hand or foot in this very tick.
  claim every touch: Touch {
    if @warden.nerves.carries(touch) {
      (old @warden.nerves).carries(touch)
        or (touch.is_on(old @warden.tips()) and touch.is_from(@pulses))
    }
  }

  // A school takes him over from that limb inward.
  claim every part: Part { @warden.nerves.has_spread_inward(old @warden.nerves, part) }

  // Every hold runs out, counting from the tick in which its ring touched him.
  claim every touch: Touch {
    touch.is_from(@pulses) or @warden.nerves.has_counted_down(old @warden.nerves, touch)
  }

  // A limb that a ring has just touched is held by one school or the other.
  claim every pulse in @pulses {
    if pulse.touch is some(touch) and not touch.is_among(old @pulses) {
      @warden.nerves.hold_on(touch.limb.outer) is not none
    }
  }

  claim @warden.is_moved_only_by_holds_trot_and_signal(old @warden)
  claim @warden.has_kept_holding(old @warden)

  // No ring passes him untouched.
  claim every pulse in @pulses { not pulse.has_missed(old @warden.tips()) }

  // A ring stays in the street until it has gone its range.
  claim every ring in old @pulses {
    ring.is_fading() or any pulse in @pulses { pulse.beat == ring.beat }
  }

  // One that has touched him stays long enough for a frame to show that, even beyond its range.
  claim every ring in old @pulses {
    if ring.is_crossing_him() {
      any pulse in @pulses { pulse.has_grown_from(ring) }
    }
  }

  // The tempos drift together through him, and in no other way.
  claim (@rhythm.tempo_gap() < old @rhythm.tempo_gap())
    == ((old self).is_dancing_midway() and old @rhythm.tempo_gap() > 0)

  // At this rate they meet in 31 seconds, and in a round they can part only once he has left the
  // circle.
  claim if (old self).is_dancing_midway() {
    @rhythm.tempo_gap() <= max(old @rhythm.tempo_gap() - 12, 0)
  }

  claim if street.is_midway(old @warden.feet()) and not old @traffic.is_cleared() {
    @rhythm.tempo_gap() <= old @rhythm.tempo_gap()
  }

  // Whatever he does, the drummers keep time. Outside a break each beat sends a ring, and no ring
  // starts in any other way, or skips any of the street.
  claim every school: School { @rhythm.has_kept_time(old @rhythm, school) }
  claim every school: School {
    if @rhythm.has_struck(old @rhythm, school) and not @is_on_break() {
      any pulse in @pulses { pulse.beat.school == school and pulse.radius <= 2.5 }
    }
  }

  claim every pulse in @pulses {
    (any ring in old @pulses { ring.beat == pulse.beat and not pulse.has_leapt_from(ring) })
      or (@rhythm.has_struck(old @rhythm, pulse.beat.school)
        and not @is_on_break()
        and not (pulse.radius > 2.5))
  }

  // The floats obey the pose that's drawn.
  claim every school: School {
    @traffic.has_obeyed(old @traffic, school, Signal.shown_to(school, @warden.pose))
  }

  claim @traffic.has_changed_lanes_truly(old @traffic, @rhythm.is_in_unison())
  claim @traffic.is_nosing_truly(old @traffic) and @traffic.has_kept_to_rounds(old @traffic)
  claim every school: School { @traffic.has_not_jumped(old @traffic, school) }

  // The clock counts every tick of a round, and then stands until the next starts from nothing.
  claim if not old @traffic.is_cleared() {
    @round_clock.ticks == old @round_clock.ticks + 1
  } else if @traffic.is_cleared() {
    @round_clock.ticks == old @round_clock.ticks
  } else {
    @round_clock.ticks == 0 and @rhythm.tempo_gap() == 44_000 and @rhythm.percent_agreed() == 0
  }

  // A panel can only take the pose that he's in right now.
  claim every procedure: Procedure { @card.is_faithful(old @card, procedure, @snapshot()) }
  claim @card.edition == old @card.edition

  // The stamp changes only as the second float gets through, and then to the clock's time.
  claim if @traffic.is_cleared() and not old @traffic.is_cleared() {
    is_shorter_of(@card.stamp, old @card.stamp, @round_clock.ticks / 12)
  } else {
    @card.stamp == old @card.stamp
  }

  @ticks += 1
  @ticks_since_whistle += 1
  (is_on_break, was_cleared) = (@is_on_break(), @traffic.is_cleared())

  beats = @rhythm.tick(@link())
  if not is_on_break { send_rings(edit @pulses, beats) }
  is_glorious = @rhythm.is_in_unison() or was_cleared
  @glory_ticks = (@glory_ticks + if is_glorious { 1 } else { -1 }).clamp(0, ticks_per_second)

  touches = spread(edit @pulses, @warden.tips())
  @warden.tick(goal, touches, @rhythm.percent_agreed() < safe_percent_agreed)
  @sidesteps.tick(@warden.feet())
  @traffic.tick(
    Signal.seen(@warden.pose, :parrot),
    Signal.seen(@warden.pose, :pineapple),
    is_in_unison: @rhythm.is_in_unison(),
  )

  if @round_clock.tick(was_cleared, @traffic.is_cleared()) is some(time) { @card.record(time) }
  @card.watch(@snapshot())
}

fn send_rings(edit pulses: List<Pulse>, beats: [Beat]) {
  claim every ring in old pulses {
    any pulse in pulses { identical(pulse, ring) }
  }

  claim every beat in beats {
    any pulse in pulses { identical(pulse, Pulse(beat)) }
  }

  claim every pulse in pulses {
    (any ring in old pulses { identical(pulse, ring) })
      or any beat in beats { identical(pulse, Pulse(beat)) }
  }

  pulses.append(beats.map(beat => Pulse(beat)))
}

fn spread(edit pulses: List<Pulse>, tips: Tips) -> List<Touch> {
  claim every touch in result { touch.is_on(tips) and touch.is_from(pulses) }
  claim every ring in old pulses {
    ring.is_fading() or any pulse in pulses { pulse.beat == ring.beat }
  }

  claim every ring in old pulses {
    if ring.is_crossing_him() {
      any pulse in pulses { pulse.has_grown_from(ring) }
    }
  }

  claim every pulse in pulses {
    if pulse.touch is some(touch) and not touch.is_among(old pulses) {
      any made in result { identical(made, touch) }
    }
  }

  claim every ring in old pulses {
    if identical(ring.radius, 0.0) {
      any pulse in pulses { pulse.beat == ring.beat and pulse.radius <= 2.5 }
    }
  }

  claim every pulse in pulses {
    any ring in old pulses { ring.beat == pulse.beat and not pulse.has_leapt_from(ring) }
  }

  claim every pulse in pulses { not pulse.has_missed(tips) }

  var touches = List<Touch>()
  for edit pulse in pulses {
    if pulse.spread(tips) is some(touch) { touches.push(touch) }
  }

  pulses.retain(pulse => pulse.is_visible())
  touches
}
