// The moments at which he used to hide a sign, read back from the canvas.
import test_tabs { BrowserTab, css, wait }
import ./helpers {
  clock, is_sign_whole, open_paused, orange, read_sign, start_toward, street_color, white,
}
import ./rules/point { Point, point }
import ./rules/school { School }
import ./rules/signal { Signal }

with test_tabs

// Whistles before the first beat, so that he's standing to attention at `place` after four seconds.
fn stand_at(place: Point, width: Int, height: Int) -> BrowserTab {
  tab = open_paused()
  tab.resize(width, height, pixel_ratio: if width < 900 { 3.0 } else { 1.0 })
  start_toward(tab, place)
  tab.press("w")
  wait(4s)
  expect clock(tab) == "4.0 s" and street_color(tab, place.x, place.y - 165.0) == orange
  tab
}

fn expect_waiting(tab: BrowserTab, school: School, sign: Point) {
  expect read_sign(tab, sign) == Signal.wait and is_sign_whole(tab, sign, school)
  for bar in [-6.0, 6.0] { expect street_color(tab, sign.x + bar, sign.y) == white }
}

test "wherever he stands to attention, each float's sign is whole, over it, and says wait" {
  set_time_limit(120s)
  (place, width, height) = each(
    (point(275, 430), 1440, 900),
    (point(275, 488), 1440, 900),
    (point(725, 430), 1440, 900),
    (point(725, 430), 390, 800),
    (point(500, 583), 1440, 900),
    (point(255, 335), 1440, 900),
  )
  tab = stand_at(place, width, height)
  expect_waiting(tab, :parrot, point(255, 32))
  expect_waiting(tab, :pineapple, point(745, 32))
}

// Runs the page from one time to another, in ms, with short frames at the end to stop on the tick.
fn run(tab: BrowserTab, from: Int, to: Int) {
  last_long_frame = to / 250 * 250 - 250
  tab.set_frame_rate(4)
  wait(Duration.from_ms(last_long_frame - from))
  tab.set_frame_rate(200)
  wait(Duration.from_ms(to - last_long_frame))
}

test "the Pineapple's sign says advance as it passes behind him, and the round still takes 54.5" {
  set_time_limit(240s)
  tab = open_paused()
  tab.resize(1440, 900)
  start_toward(tab, point(500, 505))

  // The rules' `Player` whistles after ticks 5134 and 6268.
  run(tab, 0, 42_785)
  expect clock(tab) == "42.7 s"
  tab.press("w")
  run(tab, 42_785, 44_205)
  expect clock(tab) == "44.2 s"
  sign = point(494, 93)
  expect read_sign(tab, sign) == Signal.advance and is_sign_whole(tab, sign, :pineapple)

  // Its arrow points to the left, so it's wide on that side.
  expect street_color(tab, sign.x - 3.0, sign.y + 8.0) == white
  expect street_color(tab, sign.x + 4.0, sign.y + 8.0) != white

  run(tab, 44_205, 52_235)
  tab.press("w")
  run(tab, 52_235, 55_000)
  expect tab.texts(css(".stamp")) == ["Intersection cleared in 54.5 s"]
}
