// What the street's canvas shows, read back and compared with a parade that's run beside it.
import test_tabs { BrowserTab, TestColor, css, wait }
import ./helpers { difference, green, open_paused, pink, start_toward, street_color, white }
import ./rules/anatomy { Limb }
import ./rules/parade { Parade }
import ./rules/pulse { Pulse }
import ./rules/school { School }
import ./rules/signal
import ./rules/trot { Spot }
import ./rules/troupe
import ./rules/warden { Warden }

with test_tabs

test "the gloves and tempos on the screen are those that the rules give" {
  tab = open_paused(frame_rate: 5)
  start_toward(tab, point(500, 570))

  var parade = Parade()
  for _ in 0..8 {
    wait(1s)
    for _ in 0..120 { parade.tick(Spot.nearest(point(500, 570))) }
    for school in School.all {
      glove = parade.warden.tips()[Int(signal.arm_watched_by(school))]
      expect street_color(tab, glove.x, glove.y) == white
    }
  }

  expect tab.texts(css(".tempo b"))
    == School.all.map(school => "{parade.rhythm.beats_a_minute(school)}")
}

table sleeve_color(owner: School?) -> TestColor {
  none             => TestColor { r: 207, g: 220, b: 238, a: 255 }
  some(:parrot)    => green
  some(:pineapple) => pink
}

// Much else is as white as a glove, so this looks for the cuff beside it too, on either side of
// any spark.
fn is_hand_seen(tab: BrowserTab, warden: Warden, arm: Limb) -> Bool {
  glove = warden.tips()[Int(arm)]
  up_sleeve = warden.pose.limb(arm).joint - warden.pose.limb(arm).tip
  street_color(tab, glove.x, glove.y) == white and [0.0, -15.0, 15.0, -20.0, 20.0].any(turn => {
    cuff = glove + up_sleeve.with_length(13).turned(turn)
    street_color(tab, cuff.x, cuff.y) == sleeve_color(warden.nerves.owner(arm.outer))
  })
}

test "the whistle's bubble doesn't hide the hand that Parrot pulse no. 8 has just reached" {
  tab = open_paused(frame_rate: 5)
  start_toward(tab, point(620, 400))
  wait(5s)
  tab.press("w")
  wait(200ms)

  var parade = Parade()
  for tick in 0..624 {
    if tick == 600 { parade.blow_whistle() }
    parade.tick(Spot.nearest(point(620, 400)))
  }

  expect parade.warden.nerves.hold_on(:left_forearm)?.touch.beat.number == 8
  expect is_hand_seen(tab, parade.warden, :left_arm)
}

test "both hands are seen in every frame, through a whistle and the camera's viewfinder" {
  set_time_limit(5m)
  pointer = each(point(560, 400), point(650, 535), point(999, 335))
  tab = open_paused(frame_rate: 5)
  start_toward(tab, pointer)

  var parade = Parade()
  for frame in 0..60 {
    if frame == 45 {
      tab.press("w")
      parade.blow_whistle()
    }

    wait(200ms)
    for _ in 0..24 { parade.tick(Spot.nearest(pointer)) }
    expect is_hand_seen(tab, parade.warden, :right_arm)

    // His right arm may pass in front of his left hand.
    (hand, arm) = (parade.warden.pose.limb(:left_arm).tip, parade.warden.pose.limb(:right_arm))
    if [arm.root, arm.joint, arm.tip].any(at => at.distance_to(hand) < 35.0) { continue }
    expect is_hand_seen(tab, parade.warden, :left_arm)
  }
}

test "the first ring can be seen on its way to him" {
  tab = open_paused(frame_rate: 5)
  wait(1s)
  expect street_color(tab, 210, 335) != green
  tab.press("p")

  // The first Parrot beat is at tick 79, so after 120 ticks its ring has grown by 2.5 for 42.
  wait(1s)
  expect street_color(tab, 210, 335) == green
}

// Its edge has to be much more like its school's color than the road just ahead of it is. Another
// ring or a dancer may be in the way, so this looks in three directions.
fn is_ring_seen(tab: BrowserTab, pulse: Pulse) -> Bool {
  school = pulse.beat.school
  toward_road = if school == :parrot { point(1, 0.4) } else { point(-1, 0) }
  [0.0, -5.0, 5.0].any(turn => {
    unlike = [pulse.radius, pulse.radius + 6.0].map(radius => {
      at = street.drums_of(school) + toward_road.turned(turn).with_length(radius)
      difference(street_color(tab, at.x, at.y), sleeve_color(school))
    })

    unlike[0] * 3 < unlike[1] * 2
  })
}

test "every ring is seen to the end of its range, and his shoes are where the rings find them" {
  set_time_limit(120s)
  tab = open_paused(frame_rate: 5)
  tab.resize(1920, 1200)
  start_toward(tab, point(500, 400))

  var parade = Parade(), widest = 0.0
  for _ in 0..16 {
    wait(200ms)
    for _ in 0..24 { parade.tick(Spot.nearest(point(500, 400))) }
    for pulse in parade.pulses.filter(it => it.radius > 130.0) {
      expect is_ring_seen(tab, pulse)
      widest = max(widest, pulse.radius)
    }

    for leg in [Limb.left_leg, Limb.right_leg] {
      shoe = parade.warden.tips()[Int(leg)]
      expect street_color(tab, shoe.x, shoe.y) == white
    }
  }

  expect widest > 505.0
}

test "a burst marks each place where a pulse has just reached him, however far it has come" {
  set_time_limit(120s)
  tab = open_paused(frame_rate: 5)
  tab.resize(1920, 1200)
  start_toward(tab, point(660, 450))

  var parade = Parade(), furthest = 0.0
  for _ in 0..40 {
    wait(200ms)
    for _ in 0..24 { parade.tick(Spot.nearest(point(660, 450))) }
    for tremor in parade.warden.nerves.tremors.filter(it => it.age <= 16) {
      // He may be in front of some of its eight spikes.
      spikes = List.filled_by(8, i => tremor.touch.at + point(0, 20).turned(F64(i) * 45.0))
      expect spikes.any(
        at => street_color(tab, at.x, at.y) == sleeve_color(tremor.touch.beat.school)
      )
      furthest = max(furthest, tremor.touch.radius)
    }
  }

  expect furthest > 505.0
}

test "among the dancers he has a pale edge, and each of their faces can be seen" {
  set_time_limit(120s)
  (school, place) = each((School.parrot, point(192, 583)), (School.pineapple, point(808, 335)))
  tab = open_paused(frame_rate: 5)
  tab.resize(1920, 1200)
  start_toward(tab, place)
  wait(1s)
  tab.press("w")
  wait(4800ms)

  var parade = Parade()
  for tick in 0..696 {
    if tick == 120 { parade.blow_whistle() }
    parade.tick(Spot.nearest(place))
  }

  for side in [-1.0, 1.0] {
    expect street_color(tab, place.x + side * 27.5, place.y - 40.0)
      == TestColor { r: 251, g: 248, b: 239, a: 255 }
  }

  skins = [
    TestColor { r: 169, g: 105, b: 63, a: 255 },
    TestColor { r: 226, g: 173, b: 128, a: 255 },
    TestColor { r: 116, g: 67, b: 43, a: 255 },
  ]

  for i, dancer in troupe.members(school, 5.8, parade.sidesteps)[7..] {
    expect street_color(tab, dancer.feet.x, dancer.feet.y - if i == 2 { 105.0 } else { 101.0 })
      == skins[i]
  }
}
