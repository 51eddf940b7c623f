import ./anatomy { Limb, part_count }
import ./helpers { drawn_walk, lead, middle, play_until, positions, signs }
import ./pose { Pose }

test "he doesn't move a muscle until the first ring reaches him, and then it's one forearm" {
  var parade = Parade()
  while parade.pulses.all(pulse => pulse.touch is none) {
    expect parade.warden.pose == Pose.at_attention()
    parade.tick(post)
  }

  for _ in 0..30 { parade.tick(post) }
  expect Part.all.filter(part => not parade.warden.joints.is_at_rest(part)) == [:left_forearm]
}

test "wherever he's led, each hold comes from a ring that lately lay on his limb" (
  goals: [Spot; 3],
) {
  var parade = Parade(), seen = List<(Touch, Int)>()
  for tick in 0..900 {
    tips = parade.warden.tips()
    parade.tick(goals[tick / 300])
    for pulse in parade.pulses {
      touch = pulse.touch else continue
      if seen.any(((other, _)) => other.beat == pulse.beat) { continue }
      distance = street.drums_of(pulse.beat.school).distance_to(tips[Int(touch.limb)])
      expect 0.0 <= pulse.radius - distance <= 22.0
      seen.push((touch, tick))
    }

    for part in Part.all {
      hold = parade.warden.nerves.hold_on(part) else continue
      expect seen.any(((touch, then)) => touch == hold.touch and tick - then <= 170)
    }
  }
}

test "in 120 walks of a minute, no ring passes him untouched" {
  set_time_limit(120s)
  var passed = Set<(Int, School, Int)>()
  for seed in 0..120 {
    var parade = Parade()
    for goal in drawn_walk(seed) {
      tips = parade.warden.tips()
      parade.tick(goal)
      for pulse in parade.pulses {
        drums = street.drums_of(pulse.beat.school)
        if pulse.touch is none and tips.any(tip => drums.distance_to(tip) <= pulse.radius) {
          _ = passed.add((seed, pulse.beat.school, pulse.beat.number))
        }
      }
    }
  }

  expect passed.size == 0
}

// The parts from the end of a limb to the shoulders.
table way_up(limb: Limb) -> List<Part> {
  :left_arm  => [:left_forearm, :left_upper_arm, :shoulders]
  :right_arm => [:right_forearm, :right_upper_arm, :shoulders]
  :left_leg  => [:left_shin, :left_thigh, :hips, :shoulders]
  :right_leg => [:right_shin, :right_thigh, :hips, :shoulders]
}

// A part's neighbor on the side of a limb, worked out without the code's help.
fn neighbor_toward(limb: Limb, part: Part) -> Part {
  if way_up(limb).find(part) is some(at) { return way_up(limb)[at - 1] }
  for way in Limb.all.map(way_up) {
    if way.find(part) is some(at) { return way[at + 1] }
  }

  :shoulders
}

test "however he's led, a school never jumps a part to take the next" (seed: u16) {
  var parade = Parade()
  for goal in drawn_walk(seed) {
    before = copy parade.warden.nerves
    parade.tick(goal)
    for part in Part.all {
      touch = parade.warden.nerves.hold_on(part)?.touch else continue
      if before.owner(part) == touch.beat.school or part == touch.limb.outer { continue }
      expect before.owner(neighbor_toward(touch.limb, part)) == touch.beat.school
    }
  }
}

test "beside a school, he is all theirs" {
  var parade = Parade()
  lead(edit parade, Spot.nearest(point(250, 480)), 8)
  expect parade.warden.nerves.count_held(:parrot) == 11
  lead(edit parade, Spot.nearest(point(760, 480)), 8)
  expect parade.warden.nerves.count_held(:pineapple) == 11
}

test "in the middle his hips and shoulders are mostly in different schools" {
  var parade = Parade(), split_seconds = 0
  lead(edit parade, middle, 5)
  for _ in 0..20 {
    lead(edit parade, middle, 1)
    if parade.warden.nerves.is_split(:hips, :shoulders) { split_seconds += 1 }
  }

  expect split_seconds > 10
}

test "anywhere on the roundel brings unison within a minute" {
  var parade = Parade()
  offset = each(
    point(0, 0),
    point(-124, 0),
    point(124, 0),
    point(0, -71),
    point(0, 71),
    point(-88, -50),
    point(88, 50),
  )
  lead(edit parade, Spot.nearest(street.middle + offset), 60)
  expect parade.rhythm.is_in_unison() and parade.glory() == 1.0
}

test "off the roundel, the tempos stay apart" {
  var parade = Parade()
  lead(edit parade, post, 60)
  expect parade.rhythm.tempo_gap() == 44_000 and parade.glory() == 0.0
}

test "following the hints fills the card, with poses that he struck and the way he got there" {
  var parade = Parade(), struck: List<Pose> = [Pose.at_attention()]
  for (x, y, seconds) in [
    (330, 535, 8), (760, 480, 10), (500, 590, 15), (500, 335, 15), (500, 480, 50),
  ] {
    for _ in 0..seconds * ticks_per_second {
      parade.tick(Spot.nearest(point(F64(x), F64(y))))
      struck.push(parade.warden.pose)
    }
  }

  expect Procedure.all.filter(procedure => parade.card.panel(procedure) is none) == []
  for procedure in Procedure.all {
    shot = parade.card.panel(procedure)?.shot else continue
    expect shot.pose == struck[shot.tick]
    expect shot.run_up == [struck[shot.tick - 28], struck[shot.tick - 14]]
  }
}

test "the whistle stops the pulses, so he comes to a dead stop, and then it all starts again" {
  var parade = Parade()
  lead(edit parade, middle, 6)
  parade.blow_whistle()
  lead(edit parade, middle, 3)
  parade.blow_whistle()
  lead(edit parade, middle, 2)
  expect parade.warden.pose == Pose.at_attention()
  lead(edit parade, middle, 3)
  expect parade.warden.nerves.is_shared()
}

test "from any moment, five seconds with no pulse leave him exactly at attention" (seed: u16) {
  var parade = Parade()
  for tick, goal in drawn_walk(seed)[..2400] {
    parade.tick(goal)
    if tick % 401 != 400 { continue }
    var warden = copy parade.warden
    for _ in 0..5 * ticks_per_second { warden.tick(parade.warden.spot, [], true) }
    expect warden.pose == Pose.at_attention()
  }
}

test "wherever he runs at the start, his first contact is recorded" (goal: Spot) {
  var parade = Parade()
  lead(edit parade, goal, 5)
  expect parade.card.panel(:first_contact) is not none
}

test "his first contact is recorded even if his tangle has no peak before he's taken over" {
  var parade = Parade()
  lead(edit parade, Spot { x: 8362, y: 7400 }, 5)
  expect parade.card.panel(:first_contact) is not none
}

test "the tempos don't close while he's down, or while either school has no hold on him" {
  var parade = Parade(), idle_ticks = 0
  for tick in 0..25 * ticks_per_second {
    if tick == 18 * ticks_per_second { parade.blow_whistle() }
    is_idle = parade.warden.balance.ticks_until_up > 0
      or School.all.any(school => parade.warden.nerves.count_held(school) == 0)
    gap = parade.rhythm.tempo_gap()
    parade.tick(middle)
    if not is_idle { continue }
    expect parade.rhythm.tempo_gap() == gap
    idle_ticks += 1
  }

  expect idle_ticks > 6 * ticks_per_second
}

test "a caption about a split is always true of its picture" {
  var parade = Parade()
  lead(edit parade, Spot.nearest(point(each(460.0, 500.0, 540.0), each(440.0, 560.0))), 60)
  splits = [
    (Procedure.split_waist, Part.hips, Part.shoulders),
    (Procedure.split_arms, Part.left_forearm, Part.right_forearm),
    (Procedure.split_legs, Part.left_shin, Part.right_shin),
  ]

  for (procedure, one, other) in splits {
    nerves = parade.card.panel(procedure)?.shot.nerves else panic("the panel is blank")
    expect School.all.all(school => nerves.owner(one) == school or nerves.owner(other) == school)
  }
}

test "a part that's held by two beats in a row swings between them, apart and in unison" {
  (place, seconds) = each((point(200, 400), 6), (point(800, 560), 6), (street.middle, 45))
  var parade = Parade(), landings = Map<(Part, School, Int), F64>(), swung = Set<Part>()
  lead(edit parade, Spot.nearest(place), seconds)
  for _ in 0..20 * ticks_per_second {
    parade.tick(Spot.nearest(place))
    for i, part in Part.all {
      hold = parade.warden.nerves.hold_on(part) else continue

      // By then the joint is back from overshooting its step, and the next beat has yet to come.
      if hold.age != 45 { continue }
      (beat, angle) = (hold.touch.beat, parade.warden.joints.angles()[i])
      landings[(part, beat.school, beat.number)] = angle
      before = landings.get((part, beat.school, beat.number - 1)) else continue
      expect (angle - before).abs() > 5.0
      _ = swung.add(part)
    }
  }

  expect swung.size == part_count
}

test "three minutes in the circle without the whistle get no float through" {
  var parade = Parade()
  for _ in 0..180 * ticks_per_second {
    parade.tick(middle)
    expect School.all.all(school => parade.traffic.heeds_him(school))
  }

  expect parade.traffic.has_two_lanes() and parade.clock() == 1800
}

test "whistling on green clears it, and five seconds later the next round starts afresh" {
  var parade = Parade()
  play_until(edit parade, it => it.traffic.is_cleared())
  expect positions(parade.traffic)[0] >= 1000.0 and positions(parade.traffic)[1] <= 0.0
  (time, card) = (parade.clock(), copy parade.card)
  expect time == parade.ticks / 12 and time < 900

  goal = each(middle, post)
  for _ in 0..600 {
    expect parade.traffic.is_cleared() and parade.clock() == time and parade.glory() == 1.0
    (places, tempo) = (positions(parade.traffic), parade.rhythm.tempo(:parrot))
    parade.tick(goal)
    expect 0 <= tempo - parade.rhythm.tempo(:parrot) < 50
    for i, place in positions(parade.traffic) {
      expect (place - places[i]).abs() < 4.0
        or [place, places[i]].sorted_by(x => x > 0.0) == [-250.0, 1250.0]
    }

    // They're back in one lane before any of either is in the picture.
    expect not -230.0 < positions(parade.traffic)[0] < 1000.0 or parade.traffic.separation() == 0.0
  }

  expect positions(parade.traffic) == [255.0, 745.0] and parade.warden.spot == goal
  expect School.all.map(school => parade.rhythm.beats_a_minute(school)) == [92, 136]
  expect parade.rhythm.percent_agreed() == 0 and parade.clock() == 0
  expect Procedure.all.all(it => card.panel(it) is none or parade.card.panel(it) is not none)

  started_at = copy parade.ticks
  play_until(edit parade, it => it.traffic.is_cleared())
  expect parade.clock() == (parade.ticks - started_at) / 12
}

test "the clock is rounded down to a tenth" {
  var parade = Parade()
  for _ in 0..23 { parade.tick(post) }
  expect parade.clock() == 1
  parade.tick(post)
  expect parade.clock() == 2
}

// Waves the Parrot on, with nothing else in the parade moving.
pub fn drive_parrot(edit parade: Parade, until: fn(Traffic) -> Bool, is_in_unison: Bool = true) {
  while not until(parade.traffic) {
    parade.traffic.tick(:advance, :wait, is_in_unison: is_in_unison)
  }
}

test "with one float through, the clock runs on, and its glove doesn't bring it back" {
  var parade = Parade()
  drive_parrot(edit parade, it => it.truck(:parrot).is_through())
  while signs(parade)[0] != :back_up { parade.tick(post) }
  (time, place) = (parade.clock(), parade.traffic.position(:parrot))
  parade.blow_whistle()
  lead(edit parade, post, 3)
  expect signs(parade)[0] == :back_up and parade.traffic.position(:parrot) >= place >= 1000.0
  expect parade.clock() == time + 30 and not parade.traffic.is_cleared()
}
