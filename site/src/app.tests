import test_tabs { becomes_true, css, open_blank_tab, wait }
import ./helpers { filled_panels, open_page, open_paused, orange, point_at_street, street_color }

with test_tabs

test "he starts at his post in his own orange vest, with a blank card" {
  tab = open_page()
  wait(600ms)
  expect street_color(tab, 330, 370) == orange
  expect filled_panels(tab) == [] and tab.count(css(".hint")) == 12
  expect tab.texts(css(".tempo b")) == ["92", "136"]
}

test "on the roundel he falls, gets up and unites the schools, which part when he leaves" {
  set_time_limit(120s)
  tab = open_page()
  point_at_street(tab, 500, 505)
  expect becomes_true(5s, () => tab.has_text(css(".notice"), "drifting together"))
  expect becomes_true(20s, () => tab.has_text(css(".notice"), "inspecting the road"))
  wait(3200ms)
  expect tab.has_text(css(".notice"), "drifting together")
  expect ["4", "10", "11"].all(number => filled_panels(tab).has(number))

  point_at_street(tab, 250, 480)
  expect becomes_true(2s, () => tab.has_text(css(".notice"), "drifting apart"))
  point_at_street(tab, 500, 505)
  expect becomes_true(45s, () => tab.has_text(css(".notice"), "one samba"))
  expect tab.texts(css(".tempo b")) == ["114", "114"] and tab.is_visible("100% in step")
  expect becomes_true(10s, () => filled_panels(tab).has("12"))

  point_at_street(tab, 250, 480)
  expect becomes_true(15s, () => not tab.has_text(css(".notice"), "one samba"))
  wait(4s)
  expect tab.texts(css(".tempo b")) == ["113", "115"]
}

test "he trots to the pointer, where the whistle gets him his own vest back for a while" {
  tab = open_page()
  point_at_street(tab, 680, 560)
  wait(6s)
  tab.press("w")
  wait(4600ms)
  expect tab.has_text(css(".notice"), "Order is restored")
  expect street_color(tab, 680, 395) == orange
  wait(5s)
  expect street_color(tab, 680, 395) != orange
}

test "pausing stops the parade, and playing carries on from there" {
  tab = open_page()
  tab.click("Pause")
  tab.click("Whistle")
  wait(5s)
  expect filled_panels(tab) == [] and tab.has_text(css(".notice"), "paused")
  tab.press("p")
  wait(3s)
  expect filled_panels(tab) == ["1"] and tab.is_visible("Pause")
}

test "a place that's pointed at during a pause is still his goal once the pointer has left" {
  tab = open_paused()
  tab.resize(1440, 900)
  point_at_street(tab, 700, 505)
  wait(2s)
  expect street_color(tab, 330, 370) == orange
  tab.hover(css("h1"))
  tab.press("p")
  tab.press("w")
  wait(4s)
  expect street_color(tab, 700, 340) == orange and street_color(tab, 330, 370) != orange
}

test "someone who asks for less motion finds it paused" {
  tab = open_blank_tab()
  tab.set_reduced_motion(true)
  tab.visit("/")
  wait(100ms)
  expect tab.is_visible("Play") and street_color(tab, 330, 370) == orange
}

test "time in another tab isn't made up afterward" {
  tab = open_page()
  wait(400ms)
  tab.hide()
  wait(10m)
  tab.show()
  wait(400ms)
  expect filled_panels(tab) == []
}

test "on a phone the card fits, and a finger leads him even after it's interrupted" {
  tab = open_page()
  tab.resize(360, 740, pixel_ratio: 3.0)
  expect not tab.overflows_horizontally(css("html"))
    and not tab.overflows_horizontally(css(".window"))
  tab.tap("Whistle")
  width = tab.bounding_box(css("#street")).width
  tab.finger_down(css("#street"), width * 0.3, width * 0.2)
  tab.finger_move(css("#street"), width * 0.6, width * 0.5)
  tab.cancel_touch()
  wait(4600ms)
  expect street_color(tab, 600, 335) == orange
}

test "sound is off until it's asked for, and the parade carries on with it" {
  set_time_limit(120s)
  tab = open_page()
  expect tab.attribute("Sound", "aria-pressed") == "false"
  tab.click("Sound")
  expect tab.attribute("Sound", "aria-pressed") == "true"
  expect becomes_true(30s, () => filled_panels(tab).has("9"))
  tab.click("Whistle")
  expect tab.has_text(css(".notice"), "makes it official")
  wait(3200ms)
  expect tab.has_text(css(".notice"), "Order is restored")
  tab.click("Sound")
  expect tab.attribute("Sound", "aria-pressed") == "false"
}

test "random clicks and keys break nothing" {
  set_time_limit(120s)
  open_page().run_random_steps(30)
}
