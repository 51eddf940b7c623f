import ./findings
import ./helpers { positions }
import ./parade { Parade }
import ./procedure { Procedure }
import ./snapshot { Snapshot }

fn wave(
  edit traffic: Traffic,
  for_parrot: Signal,
  for_pineapple: Signal,
  ticks: Int,
  is_in_unison: Bool = false,
) {
  for _ in 0..ticks {
    traffic.tick(for_parrot, for_pineapple, is_in_unison: is_in_unison)
  }
}

test "waved on together, the floats bump once in the middle" {
  var traffic = Traffic()
  wave(edit traffic, :advance, :advance, 100)
  expect not traffic.is_nosing
  wave(edit traffic, :advance, :advance, 400)

  // After 171 ticks each has gone 11,484, and the pineapple moves first into the 32 that are left.
  expect School.all.map(school => Int(traffic.truck(school).progress)) == [14_484, 14_516]
  expect traffic.is_nosing and traffic.ticks_since_bump == 328
}

test "they can be backed apart, and bumped again" {
  var traffic = Traffic()
  wave(edit traffic, :advance, :advance, 500)
  wave(edit traffic, :back_up, :back_up, 500)
  expect positions(traffic) == [225.0, 775.0] and not traffic.is_nosing
  wave(edit traffic, :advance, :wait, 500)
  expect positions(traffic) == [435.0, 775.0] and not traffic.is_nosing
  wave(edit traffic, :wait, :advance, 500)
  expect positions(traffic) == [435.0, 695.0] and traffic.is_nosing
}

fn apart(traffic: Traffic) -> F64 { traffic.position(:pineapple) - traffic.position(:parrot) }

fn can_be_panel_9(traffic: Traffic) -> Bool {
  Procedure.nosing.is_shown_by(Snapshot { ..Parade().snapshot(), traffic })
}

test "panel 9 can show the floats from their bump until they've backed 15 apart" {
  var traffic = Traffic()
  while apart(traffic) > 260.001 {
    expect not traffic.is_nosing and not can_be_panel_9(traffic)
    traffic.tick(:advance, :advance)
  }

  expect apart(traffic).is_near(260.0, 0.001)
  while apart(traffic) <= 275.0 {
    expect traffic.is_nosing and can_be_panel_9(traffic)
    traffic.tick(:back_up, :back_up)
  }

  while apart(traffic) < 280.0 { traffic.tick(:back_up, :back_up) }
  expect not traffic.is_nosing and not can_be_panel_9(traffic)
}

test "floats that are nosing when unison comes are soon in separate lanes, and only then pass" {
  var traffic = Traffic()
  wave(edit traffic, :advance, :advance, 500)
  expect traffic.is_nosing
  for tick in 1..=240 {
    before = traffic.separation()
    traffic.tick(:advance, :advance, is_in_unison: true)
    expect not traffic.is_nosing and 0.0 <= traffic.separation() - before < 0.01
    expect traffic.separation() == 1.0 or apart(traffic) > 259.999
  }

  expect traffic.has_two_lanes()
  before = positions(traffic)
  wave(edit traffic, :advance, :advance, 200, is_in_unison: true)
  expect traffic.position(:parrot).is_near(before[0] + 144.0, 0.001) and apart(traffic) < 0.0
  expect traffic.ticks_since_bump == 328 + 440
}

fn in_two_lanes(parrot: Int, pineapple: Int) -> Traffic {
  Traffic {
    parrot: Truck { progress: (parrot - 225) * 100 },
    pineapple: Truck { progress: (775 - pineapple) * 100 },
    parting: lane_change_ticks,
  }
}

test "when unison ends, floats that face each other ease into one lane from where they are" {
  var traffic = in_two_lanes(500, 775)
  for_parrot = each(Signal.wait, Signal.advance)
  for _ in 0..240 {
    before = traffic.separation()
    traffic.tick(for_parrot, :wait)
    expect positions(traffic) == [500.0, 775.0] and 0.0 <= before - traffic.separation() < 0.01
  }

  expect traffic.separation() == 0.0
  wave(edit traffic, :wait, :advance, 100)
  expect positions(traffic) == [500.0, 760.0] and traffic.is_nosing
}

test "floats that are side by side, or past each other, keep their lanes and can be waved through" {
  (parrot, pineapple) = each((480, 560), (700, 300), (500, 759))
  var traffic = in_two_lanes(parrot, pineapple)
  wave(edit traffic, :wait, :wait, 1000)
  expect traffic == in_two_lanes(parrot, pineapple)
  while not School.all.all(school => traffic.truck(school).is_through()) {
    traffic.tick(:advance, :advance)
    expect traffic.has_two_lanes() and traffic.ticks_since_bump is none
  }
}

test "backed until they're 260 apart, they ease into one lane" {
  var traffic = in_two_lanes(480, 560)
  while apart(traffic) < 260.0 {
    expect traffic.has_two_lanes()
    traffic.tick(:back_up, :back_up)
  }

  // Waving them on again can't wedge them half in each other.
  signal = each(Signal.wait, Signal.advance)
  wave(edit traffic, signal, signal, 240)
  expect traffic.separation() == 0.0 and apart(traffic) > 259.999
}

test "a float is through when its middle reaches the edge, and then no signal brings it back" {
  var traffic = in_two_lanes(990, 500)
  while traffic.position(:parrot) < 1000.0 {
    expect not traffic.truck(:parrot).is_through()
    traffic.tick(:advance, :wait)
  }

  expect findings.doing(traffic, :parrot) == "through the intersection"
  wave(edit traffic, :back_up, :back_up, 1000)
  expect positions(traffic) == [1250.0, 775.0] and traffic.has_two_lanes()
}
