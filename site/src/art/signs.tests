// The street's signs, first by a model of what he covers, and then as they're read from the canvas.
import test_tabs { BrowserTab, TestColor, css, wait }
import ../helpers as page {
  Twin, clock, difference, green, open_paused, orange, pink, point_at_street, start_toward,
  street_color,
}
import ../rules/anatomy { Limb, Part }
import ../rules/helpers as poses { DrawnPose, drawn_walk, play_until, posed }
import ../rules/parade { Parade }
import ../rules/pose { Pose }
import ../rules/signal { arm_watched_by }
import ../rules/trot { Spot }
import ./helpers { Dab, flesh, placed }

// Points that are spread evenly over the colored middle of a sign, which says what it means.
const face = List
  .filled_by(15 * 15, i => point(F64(i % 15 - 7), F64(i / 15 - 7)) * 3.0)
  .filter(at => at.length() <= 21.0)

// All of him that's drawn over a sign, with a spark at its largest on every part.
fn body(pose: Pose, feet: Point) -> List<Dab> {
  placed(flesh(pose) + Part.all.map(part => Dab { at: pose.middle_of(part), radius: 20 }), feet)
}

fn percent_hidden(sign: Circle, dabs: [Dab]) -> Int {
  near = dabs.filter(dab => dab.at.distance_to(sign.center) < dab.radius + sign.radius)
  hidden = face.count(at => near.any(dab => dab.at.distance_to(sign.center + at) < dab.radius))
  hidden * 100 / face.size
}

// Each tick of a round in which both floats advance from the start, with the lanes opening.
fn drive_through() -> List<Traffic> {
  var traffic = Traffic(), ticks = List<Traffic>()
  while not traffic.is_cleared() {
    traffic.tick(:advance, :advance, is_in_unison: true)
    ticks.push(traffic)
  }

  ticks
}

const passing = drive_through()

// The signs go right over him, and by on both sides.
fn most_hidden(pose: Pose, feet: Point) -> Int {
  dabs = body(pose, feet).filter(dab => dab.at.y - dab.radius < 125.0)
  var most = 0
  for tick in 150..650 by 8 {
    for sign in places(passing[tick], Spot.nearest(feet)) {
      most = max(most, percent_hidden(sign, dabs))
    }
  }

  most
}

test "in any pose at all, and at any depth, he hides under half of a sign" (
  drawn: DrawnPose,
  depth: u8,
) {
  pose = drawn.pose()
  for y in [335.0, 335.0 + F64(depth)] { expect most_hidden(pose, point(500, y)) < 50 }
}

// A pose that's drawn at random is seldom at full stretch.
test "nor does he with his arms straight, whichever way they point and however he leans" {
  set_time_limit(120s)
  var most = 0
  for topple in [0.0, 15.0, 30.0, 45.0] {
    for left in 90..=270 by 10 {
      for apart in -40..=20 by 10 {
        bends = [(Part.left_upper_arm, F64(left)), (Part.right_upper_arm, F64(342 - left + apart))]
        most = max(most, most_hidden(posed(bends, topple: topple), point(500, 335)))
      }
    }
  }

  expect 0 < most < 50
}

test "nor as he's led along the back of the street, with two lanes open" (seed: u8) {
  var parade = Parade()
  play_until(edit parade, it => it.traffic.has_two_lanes())
  for goal in drawn_walk(seed)[..1800] {
    parade.tick(Spot.nearest(point(goal.point().x, 335)))
    if parade.ticks % 3 != 0 { continue }
    dabs = body(parade.warden.pose, parade.warden.feet())
    for sign in places(parade.traffic, parade.warden.spot) {
      expect percent_hidden(sign, dabs) < 50
    }
  }
}

test "the signs glide, but for one step if he's at the back as they pass over him" {
  (feet, steps) = each((point(500, 505), 0), (point(808, 335), 0), (point(500, 335), 1))
  var jumps = 0
  for tick in 1..passing.size {
    (was, now) =
      (places(passing[tick - 1], Spot.nearest(feet)), places(passing[tick], Spot.nearest(feet)))
    if [0, 1].any(i => was[i].center.distance_to(now[i].center) > 8.0) { jumps += 1 }
  }

  expect jumps == steps
}

table sign_color(signal: Signal) -> TestColor {
  :advance => TestColor { r: 17, g: 138, b: 67, a: 255 }
  :wait    => TestColor { r: 25, g: 26, b: 56, a: 255 }
  :back_up => page.red
}

// What the sign with this middle says, by its color above the symbol.
fn read_sign(tab: BrowserTab, sign: Point) -> Signal? {
  seen = street_color(tab, sign.x, sign.y - 17.0)
  Signal.all.first_where(signal => difference(sign_color(signal), seen) < 60)
}

// Whether its white ring and its school's rim are there on every side.
fn is_sign_whole(tab: BrowserTab, sign: Point, school: School) -> Bool {
  [0.0, 90.0, 180.0, 270.0].all(turn => {
    (ring, rim) = (sign + point(0, 23).turned(turn), sign + point(0, 27.5).turned(turn))
    street_color(tab, ring.x, ring.y) == page.white
      and street_color(tab, rim.x, rim.y) == if school == :parrot { green } else { pink }
  })
}

// Whistles before the first beat, so that he's standing to attention at `place` after four seconds.
fn stand_at(place: Point, width: Int, height: Int) -> BrowserTab {
  tab = open_paused()
  tab.resize(width, height, pixel_ratio: if width < 900 { 3.0 } else { 1.0 })
  start_toward(tab, place)
  tab.press("w")
  wait(4s)
  expect clock(tab) == "4.0 s" and street_color(tab, place.x, place.y - 165.0) == orange
  tab
}

fn expect_waiting(tab: BrowserTab, school: School, sign: Point) {
  expect read_sign(tab, sign) == Signal.wait and is_sign_whole(tab, sign, school)
  for bar in [-6.0, 6.0] { expect street_color(tab, sign.x + bar, sign.y) == page.white }
}

test "wherever he stands to attention, each float's sign is whole, over it, and says wait"
    with test_tabs {
  set_time_limit(120s)
  (place, width, height) = each(
    (point(275, 430), 1440, 900),
    (point(275, 488), 1440, 900),
    (point(725, 430), 1440, 900),
    (point(725, 430), 390, 800),
    (point(500, 583), 1440, 900),
    (point(255, 335), 1440, 900),
  )
  tab = stand_at(place, width, height)
  expect_waiting(tab, :parrot, point(255, 32))
  expect_waiting(tab, :pineapple, point(745, 32))
}

// Runs the page from one time to another, in ms, with short frames at the end to stop on the tick.
fn run(tab: BrowserTab, from: Int, to: Int) {
  last_long_frame = to / 250 * 250 - 250
  tab.set_frame_rate(4)
  wait(Duration.from_ms(last_long_frame - from))
  tab.set_frame_rate(200)
  wait(Duration.from_ms(to - last_long_frame))
}

test "the Pineapple's sign says advance as it passes behind him, and the round takes 54.5"
    with test_tabs {
  set_time_limit(240s)
  tab = open_paused()
  tab.resize(1440, 900)
  start_toward(tab, point(500, 505))

  // The rules' `Player` whistles after ticks 5134 and 6268.
  run(tab, 0, 42_785)
  expect clock(tab) == "42.7 s"
  tab.press("w")
  run(tab, 42_785, 44_205)
  expect clock(tab) == "44.2 s"
  sign = point(494, 93)
  expect read_sign(tab, sign) == Signal.advance and is_sign_whole(tab, sign, :pineapple)

  // Its arrow points to the left, so it's wide on that side.
  expect street_color(tab, sign.x - 3.0, sign.y + 8.0) == page.white
  expect street_color(tab, sign.x + 4.0, sign.y + 8.0) != page.white

  run(tab, 44_205, 52_235)
  tab.press("w")
  run(tab, 52_235, 55_000)
  expect tab.texts(css(".stamp")) == ["Intersection cleared in 54.5 s"]
}

test "as he dances in one lane, each sign is over its float and says what the rules give"
    with test_tabs {
  tab = open_paused(frame_rate: 5)
  start_toward(tab, point(500, 570))

  var parade = Parade()
  for _ in 0..8 {
    wait(1s)
    for _ in 0..120 { parade.tick(Spot.nearest(point(500, 570))) }
    for school in School.all {
      sign = point(parade.traffic.position(school), 32)
      expect read_sign(tab, sign) == parade.traffic.truck(school).signal
    }
  }
}

fn middles_in(parade: Parade) -> List<Point> {
  places(parade.traffic, parade.warden.spot).map(sign => sign.center)
}

test "from the circle, nothing hides a sign, all the way through and round the block"
    with test_tabs {
  set_time_limit(240s)
  tab = open_paused()
  tab.resize(1920, 1200)
  var twin = Twin(tab), looks = 0, have_passed = false
  for frame in 1..=240 {
    twin.play_frame(tab)
    if frame < 160 { continue }
    twin.wait_for_page()
    parade = twin.parade
    middles = middles_in(parade)
    expect middles[0].distance_to(middles[1]) > 60.0
    if (middles[0].x - middles[1].x).abs() < 30.0 { have_passed = true }
    for i, school in School.all {
      expect not parade.traffic.heeds_him(school) or 30.0 <= middles[i].x <= 970.0
      if not 30.0 <= middles[i].x <= 970.0 { continue }
      glove = Signal.seen(parade.warden.pose, school)
      expect read_sign(tab, middles[i])
        == if parade.traffic.heeds_him(school) { glove } else { Signal.advance }
      expect is_sign_whole(tab, middles[i], school)
      looks += 1
    }
  }

  expect looks > 100 and have_passed and twin.parade.card.stamp is not none
}

test "at the very back, as the floats pass, both signs and both raised gloves are seen"
    with test_tabs {
  set_time_limit(240s)
  tab = open_paused()
  tab.resize(1920, 1200)
  start_toward(tab, point(500, 505))
  wait(42750ms)
  tab.press("w")
  point_at_street(tab, 520, 335)

  var parade = Parade(), have_been_abreast = false
  for _ in 0..5130 { parade.tick(Spot.nearest(street.middle)) }
  parade.blow_whistle()
  for _ in 0..10 {
    wait(250ms)
    for _ in 0..30 { parade.tick(Spot.nearest(point(520, 335))) }
    middles = middles_in(parade)
    if (middles[0].x - middles[1].x).abs() < 61.0 and middles[1].y < 40.0 {
      have_been_abreast = true
    }

    for i, school in School.all {
      expect read_sign(tab, middles[i]) == Signal.advance
      glove = parade.warden.tips()[Int(arm_watched_by(school))]
      expect street_color(tab, glove.x, glove.y) == page.white
    }
  }

  expect have_been_abreast
}
