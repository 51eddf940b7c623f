import ./parade { Parade }
import ./procedure { Procedure }
import ./snapshot { Snapshot }

fn wave(edit traffic: Traffic, for_parrot: Signal, for_pineapple: Signal, ticks: Int) {
  for _ in 0..ticks { traffic.tick(for_parrot, for_pineapple) }
}

fn positions(traffic: Traffic) -> List<F64> { School.all.map(school => traffic.position(school)) }

test "waved on together, the floats bump once in the middle" {
  var traffic = Traffic()
  wave(edit traffic, :advance, :advance, 100)
  expect not traffic.is_nosing
  wave(edit traffic, :advance, :advance, 400)

  // After 171 ticks each has gone 11,484, and the pineapple moves first into the 32 that are left.
  expect School.all.map(school => Int(traffic.truck(school).progress)) == [14_484, 14_516]
  expect traffic.is_nosing and traffic.ticks_since_bump == 328
}

test "they can be backed apart, and bumped again" {
  var traffic = Traffic()
  wave(edit traffic, :advance, :advance, 500)
  wave(edit traffic, :back_up, :back_up, 500)
  expect positions(traffic) == [225.0, 775.0] and not traffic.is_nosing
  wave(edit traffic, :advance, :wait, 500)
  expect positions(traffic) == [435.0, 775.0] and not traffic.is_nosing
  wave(edit traffic, :wait, :advance, 500)
  expect positions(traffic) == [435.0, 695.0] and traffic.is_nosing
}

fn apart(traffic: Traffic) -> F64 { traffic.position(:pineapple) - traffic.position(:parrot) }

fn can_be_panel_9(traffic: Traffic) -> Bool {
  Procedure.nosing.is_shown_by(Snapshot { ..Parade().snapshot(), traffic })
}

test "panel 9 can show the floats from their bump until they've backed 15 apart" {
  var traffic = Traffic()
  while apart(traffic) > 260.001 {
    expect not traffic.is_nosing and not can_be_panel_9(traffic)
    traffic.tick(:advance, :advance)
  }

  expect apart(traffic).is_near(260.0, 0.001)
  while apart(traffic) <= 275.0 {
    expect traffic.is_nosing and can_be_panel_9(traffic)
    traffic.tick(:back_up, :back_up)
  }

  while apart(traffic) < 280.0 { traffic.tick(:back_up, :back_up) }
  expect not traffic.is_nosing and not can_be_panel_9(traffic)
}
