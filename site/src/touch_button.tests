// The buttons, while a finger is leading him.
import test_tabs { BrowserTab, becomes_true, css, open_blank_tab, wait }
import ./helpers { orange, street_color, street_scale }

with test_tabs

fn open_phone() -> BrowserTab {
  tab = open_blank_tab()
  tab.add_touch_screen()
  tab.resize(390, 800, pixel_ratio: 3.0)
  tab.visit("/")
  tab.set_frame_rate(5)
  tab
}

fn slide_to(tab: BrowserTab, x: F64, y: F64) {
  tab.finger_move(css("#street"), x * street_scale(tab), y * street_scale(tab))
}

fn start_leading(tab: BrowserTab) {
  tab.finger_down(css("#street"), 100, 100)
  slide_to(tab, 500, 505)
}

fn tap_with_second(tab: BrowserTab, button: Str) {
  tab.finger_down(button, 30, 20, finger: 2)
  tab.finger_up(finger: 2)
}

test "Whistle answers a second finger, and the first goes on leading him" {
  set_time_limit(120s)
  tab = open_phone()
  start_leading(tab)
  wait(2s)
  tap_with_second(tab, "Whistle")
  expect tab.has_text(css(".notice"), "makes it official")
  wait(4800ms)
  expect tab.has_text(css(".notice"), "Order is restored") and street_color(tab, 500, 340) == orange

  slide_to(tab, 700, 505)
  wait(200ms)
  tap_with_second(tab, "Whistle")
  wait(4800ms)
  expect street_color(tab, 700, 340) == orange
}

test "Pause answers each tap once, with another finger down or without" {
  tab = open_phone()
  start_leading(tab)
  for is_alone in [false, true] {
    if is_alone { tab.finger_up() }
    for (before, after) in [("Pause", "Play"), ("Play", "Pause")] {
      if is_alone { tab.tap(before) } else { tap_with_second(tab, before) }
      wait(1s)
      expect tab.is_visible(after)
    }
  }
}

test "a swipe that starts on a button scrolls the page, and presses nothing" {
  tab = open_phone()
  top = tab.bounding_box(css("#street")).y
  tab.finger_down(each("Whistle", "Pause"), 30, 20)
  tab.finger_move(css("h1"), 150, 5)
  tab.finger_up()
  expect tab.bounding_box(css("#street")).y < top
  expect tab.is_visible("Pause") and tab.has_text(css(".notice"), "Lead the warden")
}

// What each button has done, from left to right.
fn effects(tab: BrowserTab) -> List<Bool> {
  [
    tab.attribute(css("[aria-pressed]"), "aria-pressed") == "true",
    tab.has_text(css(".notice"), "makes it official"),
    tab.has_text(css(".notice"), "paused"),
    tab.downloads().size == 1,
    tab.count(css("dialog[open]")) == 1,
  ]
}

type Leader = stays | lands | lifts

test "every button does its own job for a tap, whenever another finger lands or lifts" {
  set_time_limit(120s)
  (which, leader) = (each(0..5), each(Leader.stays, Leader.lands, Leader.lifts))
  tab = open_phone()
  expect tab.count(css(".controls button")) == effects(tab).size
  if leader != :lands { start_leading(tab) }
  tab.finger_down(css(".controls button:nth-child({which + 1})"), 30, 20, finger: 2)
  if leader == :lands { start_leading(tab) }
  if leader == :lifts { tab.finger_up() }
  expect not effects(tab).has(true)
  tab.finger_up(finger: 2)
  expect becomes_true(2s, () => effects(tab)[which])
  wait(600ms)
  expect effects(tab) == List.filled_by(5, i => i == which)
}

test "a second finger that slides off a button, or is interrupted, presses nothing" {
  set_time_limit(120s)
  tab = open_phone()
  start_leading(tab)
  for number in 1..=5 {
    tab.finger_down(css(".controls button:nth-child({number})"), 30, 20, finger: 2)
    tab.finger_move(css(".controls button:nth-child({number % 5 + 1})"), 30, 20, finger: 2)
    tab.finger_up(finger: 2)
  }

  tab.finger_down("Pause", 30, 20, finger: 2)
  tab.cancel_touch()
  wait(600ms)
  expect not effects(tab).has(true)
}

test "after a second finger's tap, a lone finger and the mouse still press that button once" {
  tab = open_phone()
  start_leading(tab)
  tap_with_second(tab, "Pause")
  tab.finger_up()
  wait(1s)
  if each("finger", "mouse") == "finger" { tab.tap("Play") } else { tab.click("Play") }
  wait(1s)
  expect tab.is_visible("Pause")
}
