// What every tick of the parade keeps to. Each rule compares the parade with how it was `before`.
part of parade

// Whatever else is going on, he gets nearer to the pointer.
spec fn Parade.has_followed(self, before: Parade, goal: Spot) -> Bool {
  @warden.spot == goal or @warden.spot.gap(goal) < before.warden.spot.gap(goal)
}

// If he's down, he gets nearer to being back on his feet.
spec fn Parade.is_getting_up(self, before: Parade) -> Bool {
  ticks_left = before.warden.balance.ticks_until_up
  ticks_left == 0 or @warden.balance.ticks_until_up == ticks_left - 1
}

// Anything new in his nerves is from a ring that lay on that hand or foot in this very tick.
spec fn Parade.has_felt_only_rings(self, before: Parade) -> Bool {
  every touch: Touch {
    if @warden.nerves.carries(touch) {
      before.warden.nerves.carries(touch)
        or (touch.is_on(before.warden.tips()) and touch.is_from(@pulses))
    }
  }
}

// A limb that a ring has just touched is held by one school or the other, and a school takes him
// over from that limb inward.
spec fn Parade.is_taken_inward(self, before: Parade) -> Bool {
  (every pulse in @pulses {
    if pulse.touch is some(touch) and not touch.is_among(before.pulses) {
      @warden.nerves.hold_on(touch.limb.outer) is not none
    }
  }) and every part: Part { @warden.nerves.has_spread_inward(before.warden.nerves, part) }
}

// Every hold runs out, counting from the tick in which its ring touched him.
spec fn Parade.have_holds_run_down(self, before: Parade) -> Bool {
  every touch: Touch {
    touch.is_from(@pulses) or @warden.nerves.has_counted_down(before.warden.nerves, touch)
  }
}

// Whatever he does, the drummers keep time, and outside a break each beat sends a ring.
spec fn Parade.has_drummed(self, before: Parade, school: School) -> Bool {
  is_ring_due = @rhythm.has_struck(before.rhythm, school) and not @is_on_break()
  @rhythm.has_kept_time(before.rhythm, school)
    and (not is_ring_due
      or any pulse in @pulses { pulse.beat.school == school and pulse.radius <= 2.5 })
}

// No ring starts in any other way, or skips any of the street.
spec fn Parade.have_rings_come_from_drums(self, before: Parade) -> Bool {
  every pulse in @pulses {
    (any ring in before.pulses { ring.beat == pulse.beat and not pulse.has_leapt_from(ring) })
      or (@rhythm.has_struck(before.rhythm, pulse.beat.school)
        and not @is_on_break()
        and not (pulse.radius > 2.5))
  }
}

// A ring stays in the street until it has gone its range. One that has touched him stays long
// enough for a frame to show that, even beyond its range.
spec fn Parade.have_rings_lasted(self, before: Parade) -> Bool {
  every ring in before.pulses {
    (ring.is_fading() or any pulse in @pulses { pulse.beat == ring.beat })
      and (not ring.is_crossing_him() or any pulse in @pulses { pulse.has_grown_from(ring) })
  }
}

spec fn Parade.has_no_ring_missed_him(self, before: Parade) -> Bool {
  every pulse in @pulses { not pulse.has_missed(before.warden.tips()) }
}

// The tempos drift together through him, and in no other way. At this rate they meet in 31 seconds,
// and in a round they can part only once he has left the circle.
spec fn Parade.have_tempos_drifted_truly(self, before: Parade) -> Bool {
  (was, gap) = (before.rhythm.tempo_gap(), @rhythm.tempo_gap())
  may_part = before.traffic.is_cleared() or not street.is_midway(before.warden.feet())
  (gap < was) == (before.is_dancing_midway() and was > 0)
    and (not before.is_dancing_midway() or gap <= max(was - 12, 0))
    and (may_part or gap <= was)
}

// A float obeys the pose that's drawn, and never jumps.
spec fn Parade.has_float_obeyed(self, before: Parade, school: School) -> Bool {
  @traffic.has_obeyed(before.traffic, school, Signal.shown_to(school, @warden.pose))
    and @traffic.has_not_jumped(before.traffic, school)
}

spec fn Parade.has_kept_to_lanes_and_rounds(self, before: Parade) -> Bool {
  @traffic.has_changed_lanes_truly(before.traffic, @rhythm.is_in_unison())
    and @traffic.is_nosing_truly(before.traffic)
    and @traffic.has_kept_to_rounds(before.traffic)
}

// The clock counts every tick of a round, and then stands until the next starts from nothing, with
// the tempos as far apart as ever.
spec fn Parade.has_timed_round(self, before: Parade) -> Bool {
  if not before.traffic.is_cleared() { return @round_clock.ticks == before.round_clock.ticks + 1 }
  if @traffic.is_cleared() { return @round_clock.ticks == before.round_clock.ticks }
  @round_clock.ticks == 0 and @rhythm.tempo_gap() == 44_000 and @rhythm.percent_agreed() == 0
}

// The stamp changes only as the second float gets through, and then to the clock's time.
spec fn Parade.has_stamped_truly(self, before: Parade) -> Bool {
  if @traffic.is_cleared() and not before.traffic.is_cleared() {
    is_shorter_of(@card.stamp, before.card.stamp, @round_clock.ticks / 12)
  } else {
    @card.stamp == before.card.stamp
  }
}

// It's the same card, and a panel can only take the pose that he's in right now.
spec fn Parade.has_pictured_truly(self, before: Parade) -> Bool {
  @card.edition == before.card.edition
    and every procedure: Procedure { @card.is_faithful(before.card, procedure, @snapshot()) }
}
