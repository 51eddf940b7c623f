import ./helpers { touch_on }
import ./nerves { Nerves }
import ./parade { Parade }

// A moment in which one school holds one forearm.
fn first_contact(tick: Int, tangle: Int) -> Snapshot {
  var nerves = Nerves()
  nerves.feel(touch_on(:left_arm, :parrot))
  nerves.tick()
  Snapshot { ..Parade().snapshot(), tick, tangle, nerves }
}

fn fling(edit card: Card, tick: Int, peak: Int) {
  for i, tangle in [0, peak - 5, peak, peak - 1, 0] { card.watch(first_contact(tick + i, tangle)) }
}

fn kept(card: Card) -> (Int, Int)? {
  panel = try card.panel(:first_contact)
  (panel.shot.tick, panel.revision)
}

test "a panel catches the top of a fling, and gives way only to a clearly finer one" {
  var card = Card()
  fling(edit card, 0, 30)
  expect kept(card) == (3, 1) and card.filled_count() == 1
  fling(edit card, 1000, 20)
  fling(edit card, 2000, 37)
  expect kept(card) == (3, 1)
  fling(edit card, 3000, 38)
  expect kept(card) == (3003, 2) and card.filled_count() == 1
}

test "the camera rests between pictures, but never misses his first fall" {
  var card = Card()
  fling(edit card, 0, 30)
  fling(edit card, 100, 90)
  expect kept(card) == (3, 1)
  card.watch(Snapshot { ..first_contact(110, 0), stance: :lying })
  expect card.latest == :brace
}
