import ../rules/ticks { ticks_per_second }
import ../rules/trot { Spot }
import ./helpers { flesh, placed }

// Leads him as the pointer does, and expects to see all of him and each pulse that reaches him.
fn lead_in_sight(edit parade: Parade, pointer: Point, ticks: Int) {
  for _ in 0..ticks {
    parade.tick(Spot.nearest(pointer))
    for touch in parade.pulses.filter_map(pulse => pulse.touch) {
      expect 0.0 < touch.at.x < 1000.0 and 0.0 < touch.at.y < 600.0
    }

    dabs = placed(flesh(parade.warden.pose), parade.warden.feet())
    expect dabs.first_where(dab => not dab.is_within(1000, 600)) == none
  }
}

test "a minute at the right edge keeps him in sight, and gives him to the Pineapple" {
  var parade = Parade()
  lead_in_sight(edit parade, point(999, 335), 60 * ticks_per_second)
  expect parade.card.panel(:all_pineapple) is not none
}

test "a minute at the left edge keeps him in sight, and gives him to the Parrot" {
  var parade = Parade()
  lead_in_sight(edit parade, point(0, 590), 60 * ticks_per_second)
  expect parade.card.panel(:all_parrot) is not none
}

test "led to an edge as he falls, he slides toward it in sight, and is up in three seconds" {
  var parade = Parade()
  while parade.warden.balance.stance() == :upright { parade.tick(Spot.nearest(point(500, 505))) }
  edge = point(each(999.0, 0.0), 505)
  for _ in 0..3 {
    expect parade.warden.balance.stance() != :upright
    lead_in_sight(edit parade, edge, ticks_per_second)
    expect parade.warden.feet().distance_to(edge) < 300.0
  }

  expect parade.warden.balance.stance() == :upright
}
