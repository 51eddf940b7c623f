// Everything that happens in the street, a tick at a time.
import ./anatomy { Part }
import ./card { Card, KeptCard, is_shorter_of }
import ./point { point }
import ./procedure { Procedure }
import ./pulse { Pulse, Tips, Touch }
import ./rhythm { Beat, Link, Rhythm }
import ./round_clock { RoundClock }
import ./school { School }
import ./signal { Signal }
import ./snapshot { Snapshot }
import ./street
import ./tangle
import ./ticks { ticks_per_second }
import ./traffic { Traffic }
import ./trot { Spot }
import ./troupe { Sidesteps }
import ./warden { Warden }

part parade_claims

// At attention here he's just out of the Pineapple's range, so the first thing to happen is easy to
// follow. Both schools reach him once the Parrot's steps have flung out his limbs.
pub const post = Spot.nearest(point(330, 535))

// Tempos that are at least this close can't pull him over.
const safe_percent_agreed = 70

const break_ticks = 5 * ticks_per_second

pub type Parade {
  pub readonly ticks: Int = 0,
  pub readonly rhythm: Rhythm = Rhythm(),
  pub readonly pulses: List<Pulse> = [],
  pub readonly warden: Warden = Warden(post),
  pub readonly traffic: Traffic = Traffic(),
  pub readonly sidesteps: Sidesteps = Sidesteps(),
  pub readonly card: Card = Card(),
  pub readonly ticks_since_whistle: Int = break_ticks,
  round_clock: RoundClock = RoundClock(),
  glory_ticks: Int = 0,
}
  // The tempos are back at 92 and 136 by the time that the next round starts.
  claim if @traffic.is_cleared() { @rhythm.accord <= 20 * @traffic.ticks_until_round }

  // Each round has to earn its own unison, and takes 30 seconds to open its second lane.
  claim @traffic.is_cleared() or @rhythm.accord <= 3 * @round_clock.ticks
  claim if @traffic.is_cleared() or @traffic.parting > 0 { @round_clock.ticks >= 3600 }

pub fn Parade.new() -> Parade { Parade {} }

pub fn Parade.merge_card(edit self, kept: KeptCard) {
  claim @has_merged(old self, kept)

  @card.merge(kept)
}

// The card has taken in the kept one, and nothing in the street has changed.
pub spec fn Parade.has_merged(self, before: Parade, kept: KeptCard) -> Bool {
  @card.is_merger_of(before.card, kept) and identical(self, Parade { ..before, card: @card })
}

// The round's time in tenths of a second, rounded down.
pub fn Parade.clock(self) -> Int { @round_clock.tenths() }

// How far the celebrations have got, from 0 to 1. They take a second to start, and to stop.
pub fn Parade.glory(self) -> F64 { F64(@glory_ticks) / F64(ticks_per_second) }

// The whistle makes his signals official. The drummers take it as the cue for a break, and keep
// count through it.
pub fn Parade.blow_whistle(edit self) {
  claim @has_heard_whistle(old self)

  if @is_on_break() { return }
  @ticks_since_whistle = 0
  @warden.make_signals_official()
}

// During a break it does nothing. Otherwise it has only begun a break, and made his signals
// official.
pub spec fn Parade.has_heard_whistle(self, before: Parade) -> Bool {
  if before.is_on_break() { return identical(self, before) }
  @warden.has_heard_whistle(before.warden)
    and identical(self, Parade { ..before, ticks_since_whistle: 0, warden: @warden })
}

pub fn Parade.is_on_break(self) -> Bool { @ticks_since_whistle < break_ticks }

// In a round, he is on his feet in the circle, and each school holds a part of him.
spec fn Parade.is_dancing_midway(self) -> Bool {
  not @traffic.is_cleared()
    and street.is_midway(@warden.feet())
    and @warden.balance.ticks_until_up == 0
    and every school: School {
      any part: Part {
        @warden.nerves.hold_on(part) is some(hold) and hold.touch.beat.school == school
      }
    }
}

pub fn Parade.link(self) -> Link {
  claim (result == :dancing_midway) == @is_dancing_midway()
  claim (result == :absent) == (not @traffic.is_cleared() and not street.is_midway(@warden.feet()))
  claim (result == :between_rounds) == @traffic.is_cleared()

  if @traffic.is_cleared() { return :between_rounds }
  if not street.is_midway(@warden.feet()) { return :absent }
  is_dancing = @warden.balance.stance() == :upright and @warden.nerves.is_shared()
  if is_dancing { :dancing_midway } else { :interrupted }
}

pub fn Parade.snapshot(self) -> Snapshot {
  claim identical(result.pose, @warden.pose) and identical(result.nerves, @warden.nerves)
  claim result.tick == @ticks and result.stance == @warden.balance.stance()
  claim identical(result.traffic, @traffic) and result.is_in_unison == @rhythm.is_in_unison()
  claim result.pose.is_within_reach() and result.official == @warden.official

  Snapshot {
    tick: @ticks,
    pose: @warden.pose,
    tangle: tangle.score(@warden.pose),
    run_up: @warden.run_up(),
    nerves: @warden.nerves,
    stance: @warden.balance.stance(),
    topple: @warden.balance.topple(),
    traffic: @traffic,
    is_in_unison: @rhythm.is_in_unison(),
    official: @warden.official,
  }
}

// parade_claims.stet says what each of these claims means.
pub fn Parade.tick(edit self, goal: Spot) {
  claim @ticks == old @ticks + 1 and @ticks_since_whistle == old @ticks_since_whistle + 1

  claim @has_followed(old self, goal) and @is_getting_up(old self)
  claim @has_felt_only_rings(old self) and @is_taken_inward(old self)
  claim @have_holds_run_down(old self)
  claim @warden.is_moved_only_by_holds_trot_and_signal(old @warden)
  claim @warden.has_kept_official_signals(old @warden)

  claim every school: School { @has_drummed(old self, school) }
  claim @have_rings_come_from_drums(old self)
  claim @have_rings_lasted(old self) and @has_no_ring_missed_him(old self)
  claim @have_tempos_drifted_truly(old self)

  claim every school: School { @has_float_obeyed(old self, school) }
  claim @has_kept_to_lanes_and_rounds(old self)
  claim @has_timed_round(old self) and @has_stamped_truly(old self)
  claim @has_pictured_truly(old self)

  @ticks += 1
  @ticks_since_whistle += 1
  (is_on_break, was_cleared) = (@is_on_break(), @traffic.is_cleared())

  beats = @rhythm.tick(@link())
  if not is_on_break { send_rings(edit @pulses, beats) }
  is_glorious = @rhythm.is_in_unison() or was_cleared
  @glory_ticks = (@glory_ticks + if is_glorious { 1 } else { -1 }).clamp(0, ticks_per_second)

  touches = spread(edit @pulses, @warden.tips())
  @warden.tick(goal, touches, @rhythm.percent_agreed() < safe_percent_agreed)
  @sidesteps.tick(@warden.feet())
  @traffic.tick(
    Signal.seen(@warden.pose, :parrot),
    Signal.seen(@warden.pose, :pineapple),
    is_in_unison: @rhythm.is_in_unison(),
  )

  if @round_clock.tick(was_cleared, @traffic.is_cleared()) is some(time) { @card.record(time) }
  @card.watch(@snapshot())
}

fn send_rings(edit pulses: List<Pulse>, beats: [Beat]) {
  claim every ring in old pulses {
    any pulse in pulses { identical(pulse, ring) }
  }

  claim every beat in beats {
    any pulse in pulses { identical(pulse, Pulse(beat)) }
  }

  claim every pulse in pulses {
    (any ring in old pulses { identical(pulse, ring) })
      or any beat in beats { identical(pulse, Pulse(beat)) }
  }

  pulses.append(beats.map(beat => Pulse(beat)))
}

fn spread(edit pulses: List<Pulse>, tips: Tips) -> List<Touch> {
  claim every touch in result { touch.is_on(tips) and touch.is_from(pulses) }
  claim every ring in old pulses {
    ring.is_fading() or any pulse in pulses { pulse.beat == ring.beat }
  }

  claim every ring in old pulses {
    if ring.is_crossing_him() {
      any pulse in pulses { pulse.has_grown_from(ring) }
    }
  }

  claim every pulse in pulses {
    if pulse.touch is some(touch) and not touch.is_among(old pulses) {
      any made in result { identical(made, touch) }
    }
  }

  claim every ring in old pulses {
    if identical(ring.radius, 0.0) {
      any pulse in pulses { pulse.beat == ring.beat and pulse.radius <= 2.5 }
    }
  }

  claim every pulse in pulses {
    any ring in old pulses { ring.beat == pulse.beat and not pulse.has_leapt_from(ring) }
  }

  claim every pulse in pulses { not pulse.has_missed(tips) }

  var touches = List<Touch>()
  for edit pulse in pulses {
    if pulse.spread(tips) is some(touch) { touches.push(touch) }
  }

  pulses.retain(pulse => pulse.is_visible())
  touches
}
