// The clock that times each round.
import ./ticks { ticks_per_tenth }

pub type RoundClock { pub readonly ticks: Int = 0 }

pub fn RoundClock.new() -> RoundClock { RoundClock {} }

// It's rounded down.
pub fn RoundClock.tenths(self) -> Int { @ticks / ticks_per_tenth }

// It counts every tick of a round, stands while the intersection is clear, and starts the next
// round from nothing. Returns the round's time, if this is the tick that ends it.
pub fn RoundClock.tick(edit self, was_cleared: Bool, is_cleared: Bool) -> Int? {
  if was_cleared {
    if not is_cleared { @ticks = 0 }
    return none
  }

  @ticks += 1
  if is_cleared { @tenths() } else { none }
}
