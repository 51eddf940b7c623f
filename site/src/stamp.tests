import test_tabs { BrowserTab, TestColor, css, wait }
import ./helpers {
  Twin, answer_new_card, clock, filled_panels, open_paused, play, saved_card, start_toward,
}
import ./png_reader { Picture }
import ./rules/street

with test_tabs

const hint = "Whistle both floats through to earn a stamp."
const blue = TestColor { r: 34, g: 51, b: 143, a: 255 }

fn stamp(tab: BrowserTab) -> Text { tab.texts(css(".stamp")).join("") }

fn store_stamp(tab: BrowserTab, time: Int, edition: Int = 0, is_heard: Bool = true) {
  tab.store(:unsent, "samba/stamp", "\{\"edition\":{edition},\"time\":{time}}", is_heard: is_heard)
}

// Plays a first round in the circle, and returns the tenths of a second that the rules give for it.
fn clear_intersection(tab: BrowserTab) -> Int {
  var twin = Twin(tab)
  while not twin.parade.traffic.is_cleared() { twin.play_frame(tab) }
  twin.wait_for_page()
  twin.parade.clock()
}

test "clearing the intersection stamps the clock's time, which is kept, and the next round starts" {
  set_time_limit(240s)
  tab = open_paused()
  expect stamp(tab) == hint and clock(tab) == "0.0 s"
  expect clear_intersection(tab) == 543
  (time, panels) = (clock(tab), filled_panels(tab))
  expect time == "54.3 s" and stamp(tab) == "Intersection cleared in 54.3 s"
  wait(4750ms)
  expect clock(tab) == time
  wait(250ms)
  expect ["0.0 s", "0.1 s", "0.2 s"].has(clock(tab)) and filled_panels(tab) == panels
  expect tab.texts(css(".tempo b")) == ["92", "136"] and tab.is_visible("0% in step")

  tab.reload()
  expect stamp(tab) == "Intersection cleared in 54.3 s" and clock(tab) == "0.0 s"
}

test "README.md's example earns the stamp that it shows" {
  set_time_limit(240s)
  tab = open_paused()
  start_toward(tab, street.middle)
  for time in [42750ms, 9500ms] {
    wait(time)
    tab.press("w")
  }

  wait(3s)
  expect stamp(tab) == "Intersection cleared in 54.6 s"
}

test "the clock stands while the parade is paused, or a report is read" {
  set_time_limit(120s)
  tab = open_paused()
  wait(1s)
  play(tab, 330, 535, 3s)
  wait(10s)
  expect clock(tab) == "3.0 s"
  tab.click("Play")
  tab.click(css(".print"))
  wait(10s)
  tab.press("escape")
  expect clock(tab) == "3.0 s"
  wait(1s)
  expect clock(tab) == "4.0 s"
}

test "tabs share the shortest time, until New card in either blanks it for good" {
  set_time_limit(120s)
  tabs = [open_paused(), open_paused()]
  for (time, shown) in [(610, "61.0"), (702, "61.0"), (545, "54.5"), (580, "54.5")] {
    store_stamp(tabs[0], time)
    wait(250ms)
    for tab in tabs { expect stamp(tab) == "Intersection cleared in {shown} s" }
  }

  expect tabs[0].stored(:unsent, "samba/stamp") == `{"edition":0,"time":545}`
  answer_new_card(tabs[each(0, 1)], "Start over")
  for tab in tabs { expect stamp(tab) == hint }

  // A tab that hasn't heard of the new card may still store its old stamp.
  store_stamp(tabs[0], 545)
  for tab in tabs {
    tab.reload()
    expect stamp(tab) == hint
  }

  edition = tabs[0].stored(:unsent, "samba/edition")?.to_int() else panic("the yes wasn't kept")
  store_stamp(tabs[0], 702, edition: edition)
  expect stamp(tabs[0]) == "Intersection cleared in 70.2 s"
}

test "a stamp that can't be read is blank, and costs no panel" {
  set_time_limit(120s)
  tab = open_paused()
  play(tab, 330, 535, 3s)
  store_stamp(tab, 545)
  tab.store(:unsent, "samba/stamp", each("nonsense", `{"edition":0,"time":1}`), is_heard: false)
  tab.reload()
  expect stamp(tab) == hint and filled_panels(tab) == ["1"]
}

test "the saved card has the stamp, and its time" {
  set_time_limit(120s)
  tab = open_paused()
  blank = saved_card(tab)
  store_stamp(tab, 610)
  slower = saved_card(tab)
  store_stamp(tab, 545)
  stamped = saved_card(tab)
  tab.reload()
  expect stamped != slower and saved_card(tab) == stamped

  // This is on the top of its border.
  expect Picture(stamped).color_at(324 * 3, 2797) == blue
  expect Picture(blank).color_at(324 * 3, 2797) != blue
}
