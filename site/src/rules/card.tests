import ./parade { Parade }
import ./traffic { Traffic }

// A moment in which he waves both floats on.
fn waving(tick: Int, tangle: Int) -> Snapshot {
  var traffic = Traffic()
  traffic.tick(:advance, :advance)
  Snapshot { ..Parade().snapshot(), tick, tangle, traffic }
}

fn fling(edit card: Card, tick: Int, peak: Int) {
  for i, tangle in [0, peak - 5, peak, peak - 1, 0] { card.watch(waving(tick + i, tangle)) }
}

fn kept(card: Card) -> (Int, Int)? {
  panel = try card.panel(:wave_on)
  (panel.shot.tick, panel.revision)
}

test "a panel catches the top of a fling, and gives way only to a clearly finer one" {
  var card = Card()
  fling(edit card, 0, 30)
  expect kept(card) == (3, 1) and card.filled_count() == 1
  fling(edit card, 1000, 20)
  fling(edit card, 2000, 37)
  expect kept(card) == (3, 1)
  fling(edit card, 3000, 38)
  expect kept(card) == (3003, 2) and card.filled_count() == 1
}

test "the camera rests between pictures, but never misses his first fall" {
  var card = Card()
  fling(edit card, 0, 30)
  fling(edit card, 100, 90)
  expect kept(card) == (3, 1)
  card.watch(Snapshot { ..waving(110, 0), stance: :lying })
  expect card.latest == :brace
}
