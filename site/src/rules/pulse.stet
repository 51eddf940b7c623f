// The rings that spread from the drums, and the moment when one reaches the warden.
import json { Json }
import ./anatomy { Limb }
import ./point { Point }
import ./rhythm { Beat }
import ./street

// A ring is a band this wide, just inside its radius. It can touch him until it has gone its range.
pub const band_width = 22.0
pub const range = 520.0
const growth_per_tick = 2.5

// A ring that has touched him goes on this much further, even beyond its range, so that it's seen.
pub const follow_through = 80.0

// Where the warden's hands and feet are in the street, in the order of `Limb.all`.
pub type Tips = [Point; 4]

pub type Pulse { pub readonly beat: Beat, pub readonly radius: F64, pub readonly touch: Touch? }

// Evidence that a ring reached him. Only this module can make one, or read one back for a kept
// panel, and no school can move a part of him without one.
pub type Touch {
  pub readonly beat: Beat,
  pub readonly limb: Limb,
  pub readonly at: Point,
  pub readonly radius: F64,
}
  claim is_on_ring(distance_from_drums(@beat, @at), @radius)

pub Touch is Json

pub spec fn Touch.is_on(self, tips: Tips) -> Bool { identical(@at, tips[Int(@limb)]) }

// Whether one of these rings has just made it.
pub spec fn Touch.is_from(self, pulses: [Pulse]) -> Bool {
  any pulse in pulses {
    pulse.beat == @beat and identical(pulse.radius, @radius) and identical(pulse.touch, some(self))
  }
}

pub spec fn Touch.is_among(self, pulses: [Pulse]) -> Bool {
  any pulse in pulses { identical(pulse.touch, some(self)) }
}

fn distance_from_drums(beat: Beat, at: Point) -> F64 {
  street.drums_of(beat.school).distance_to(at)
}

fn is_on_ring(distance: F64, radius: F64) -> Bool {
  radius - band_width <= distance <= radius and radius < range
}

pub fn Pulse.new(beat: Beat) -> Pulse { Pulse { beat, radius: 0.0, touch: none } }

pub fn Pulse.is_visible(self) -> Bool {
  @radius < range or (@touch is some(touch) and @radius < touch.radius + follow_through)
}

pub spec fn Pulse.is_fading(self) -> Bool { not (@radius + growth_per_tick < range) }

// Whether it has touched him, and will still be within 80 of there after this tick. Going that far
// takes 32 ticks, which is longer than any frame.
pub spec fn Pulse.is_crossing_him(self) -> Bool {
  @touch is some(touch) and @radius + 2.5 < touch.radius + 80.0
}

pub spec fn Pulse.has_grown_from(self, before: Pulse) -> Bool {
  identical(self, Pulse { ..before, radius: before.radius + 2.5 })
}

pub spec fn Pulse.has_leapt_from(self, before: Pulse) -> Bool { @radius > before.radius + 2.5 }

// Whether it has got as far as a hand or a foot, in sight, and hasn't touched him.
pub spec fn Pulse.has_missed(self, tips: Tips) -> Bool {
  @is_visible()
    and @touch is none
    and any tip in tips { distance_from_drums(@beat, tip) <= @radius }
}

// Grows the ring by a tick. It touches him once at most, on whichever hand or foot is nearest.
pub fn Pulse.spread(edit self, tips: Tips) -> Touch? {
  claim if result is some(touch) {
    touch.beat == @beat and touch.is_on(tips) and identical(touch.radius, @radius) and @is_visible()
  }

  claim if result is some(touch) {
    every tip in tips {
      not (distance_from_drums(@beat, tip) < distance_from_drums(@beat, touch.at))
    }
  }

  claim if result is not none { old @touch is none and @touch is not none }
  claim if old @touch is not none { @touch is not none }

  // It can't stall on its way, leap ahead to reach him, or slip past him.
  claim not @has_leapt_from(old self)
  claim result is not none or identical(@radius, old @radius + growth_per_tick)
  claim if identical(old @radius, 0.0) { @radius <= 2.5 }
  claim not @has_missed(tips)
  claim @beat == old @beat
  claim identical(@touch, if result is none { old @touch } else { result })

  @radius += growth_per_tick
  if @touch is not none or not @is_visible() { return none }

  limb = nearest_limb(@beat, tips)
  at = tips[Int(limb)]
  distance = distance_from_drums(@beat, at)

  // A flung limb can cross the whole band in one tick. The ring then snags on it.
  if distance < @radius - band_width {
    prove 0.0 <= distance <= range - band_width + 0.5
    @radius = distance + (band_width - 1.0)
    prove is_on_ring(distance, @radius)
  }

  if not is_on_ring(distance, @radius) { return none }
  @touch = Touch { beat: @beat, limb, at, radius: @radius }
  @touch
}

fn nearest_limb(beat: Beat, tips: Tips) -> Limb {
  var nearest = Limb.left_arm, shortest = F64.infinity()
  for limb in Limb.all {
    distance = distance_from_drums(beat, tips[Int(limb)])
    if distance < shortest {
      nearest = limb
      shortest = distance
    }
  }

  nearest
}
