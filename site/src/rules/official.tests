import ./helpers { drawn_walk, lead, middle, signs }
import ./parade { Parade, post }
import ./point { Point, point }
import ./procedure { Procedure }
import ./trot { Spot }

fn is_upright(parade: Parade) -> Bool { parade.warden.balance.stance() == :upright }

// Where a driver's glove is from its shoulder, with x toward the float.
fn glove(parade: Parade, school: School) -> Point {
  bones = parade.warden.pose.limb(arm_watched_by(school))
  point((bones.root.x - bones.tip.x) * school.facing, bones.tip.y - bones.root.y)
}

// Whether a glove is over 15 from giving any other signal.
fn is_plain(at: Point, signal: Signal) -> Bool {
  match signal {
    :advance => at.y < -53.0
    :wait => at.y > -23.0 and -20.0 < at.x < 35.0
    :back_up => at.y > -23.0 and at.x > 65.0
  }
}

test "advance and reverse are official and obeyed for three seconds, and then his arms hang" {
  var parade = Parade()
  lead(edit parade, middle, 3)
  while signs(parade) != [:advance, :back_up] { parade.tick(middle) }
  expect is_upright(parade) and not parade.rhythm.is_in_unison()

  goal = each(middle, Spot.nearest(point(700, 400)))
  var whistled_once = copy parade
  parade.blow_whistle()
  whistled_once.blow_whistle()
  for tick in 1..=588 {
    if tick == 240 { parade.blow_whistle() }
    before = copy parade.traffic
    parade.tick(goal)
    whistled_once.tick(goal)
    expect (parade.warden.official is not none) == (tick <= 360)
    if tick < 60 or tick > 360 { continue }
    expect signs(parade) == [:advance, :back_up]
    (parrot, pineapple) = (parade.traffic.position(:parrot), parade.traffic.position(:pineapple))
    expect parrot > before.position(:parrot) or parrot == 435.0
    expect pineapple > before.position(:pineapple) or pineapple == 775.0
  }

  expect parade == whistled_once and parade.is_on_break() and signs(parade) == [:wait, :wait]
  for school in School.all {
    expect glove(parade, school).distance_to(point(14.7, 92.8)) < 0.5
  }
}

// Whistles, and leads him on for as long as his signals are official.
fn expect_steady_signals(take parade: Parade, goals: [Spot]) {
  signals = signs(parade)
  parade.blow_whistle()
  var settled = List<Point>()
  for tick in 1..=360 {
    parade.tick(goals[tick])
    if not is_upright(parade) {
      expect parade.warden.official is none
      return
    }

    if tick == 120 { settled = School.all.map(school => glove(parade, school)) }
    for i, school in School.all {
      expect tick < 60 or (signs(parade) == signals and is_plain(glove(parade, school), signals[i]))
      expect tick < 120 or glove(parade, school).distance_to(settled[i]) < 2.0
    }
  }
}

test "whenever he's whistled, and however he's led, neither a ring nor his trot moves a signal" (
  seed: u16,
) {
  var parade = Parade()
  goals = drawn_walk(seed)
  for tick, goal in goals[..1800] {
    parade.tick(goal)
    if tick % 173 == 172 and is_upright(parade) { expect_steady_signals(parade, goals[tick..]) }
  }
}

test "a wait that's whistled in the middle of a wild swing is plain in half a second" {
  var parade = Parade()
  goals = drawn_walk(38408)
  for goal in goals[..1730] { parade.tick(goal) }
  expect_steady_signals(parade, goals[1729..])
}

test "official signals are steady from any moment of a minute in the circle, apart or in unison" {
  set_time_limit(120s)
  var parade = Parade(), whistled = Set<List<Signal>>()
  for tick in 0..60 * 120 {
    parade.tick(middle)
    if tick % 7 != 0 or not is_upright(parade) { continue }
    expect_steady_signals(parade, List.filled(361, middle))
    _ = whistled.add(signs(parade))
  }

  expect whistled.size == 9
}

test "rings still reach an arm that's giving an official signal" {
  var parade = Parade()
  lead(edit parade, middle, 6)
  parade.blow_whistle()
  lead(edit parade, middle, 1)
  expect parade.warden.official is not none
  expect parade.warden.nerves.hold_on(:left_forearm) is some(hold) and hold.age < 100
}

test "while he's down the whistle gives only the break, and he's up three seconds after he fell" {
  var parade = Parade()
  while is_upright(parade) { parade.tick(middle) }
  whistle_at = each(1, 100, 359)
  for tick in 1..whistle_at + 600 {
    if tick == whistle_at { parade.blow_whistle() }
    expect parade.is_on_break() == (tick >= whistle_at)
    parade.tick(middle)
    expect parade.warden.official is none and is_upright(parade) == (tick >= 360)
  }

  expect not parade.is_on_break()
}

test "a fall ends his official signals for good" {
  var parade = Parade(), unwhistled = Parade()
  while is_upright(unwhistled) { unwhistled.tick(middle) }
  while parade.ticks < unwhistled.ticks - 30 { parade.tick(middle) }
  parade.blow_whistle()
  for tick in 1..=600 {
    parade.tick(middle)
    expect (parade.warden.official is not none) == (tick < 30)
  }
}

test "following the hint for panel 7, 8 or 9 fills it before the whistle's break is over" {
  (procedure, signal) = each(
    (Procedure.wave_on, Signal.advance),
    (Procedure.send_back, Signal.back_up),
    (Procedure.nosing, Signal.advance),
  )
  goal = each(middle, post, Spot.nearest(point(760, 480)))
  var parade = Parade(), tries = 0
  while parade.card.panel(procedure) is none and parade.ticks < 30 * 120 {
    parade.tick(goal)
    if signs(parade) != [signal, signal] or not is_upright(parade) { continue }
    var whistled = copy parade
    whistled.blow_whistle()
    lead(edit whistled, goal, 3)
    if whistled.warden.official is none { continue }
    tries += 1
    expect whistled.card.panel(procedure) is not none
  }

  expect tries > 0
}
