import test_tabs { css, wait }
import ./helpers {
  answer_new_card, clock, filled_panels, open_page, open_paused, orange, play, street_color,
}

with test_tabs

test "a new card has to be confirmed, and then starts blank" {
  tab = open_page()
  wait(3s)
  answer_new_card(tab, "Cancel")
  expect filled_panels(tab) == ["1"]
  answer_new_card(tab, "Start over")
  expect filled_panels(tab) == []
  wait(3s)
  expect filled_panels(tab) == ["1"]
}

test "the keys can say yes to New card at once, but Enter twice doesn't" {
  tab = open_page()
  wait(3s)
  tab.press_in("New card", "enter")
  tab.press("enter")
  expect filled_panels(tab) == ["1"] and tab.count(css("dialog[open]")) == 0
  if each("key", "pointer") == "key" {
    tab.press_in("New card", "enter")
  } else {
    tab.click("New card")
  }

  tab.press_in("Start over", each("enter", "space"))
  expect filled_panels(tab) == []
}

test "while New card asks, the clock runs, and P and W do nothing" {
  tab = open_paused()
  tab.resize(1440, 900)
  wait(1s)
  tab.click("Play")
  wait(3s)
  tab.click("New card")
  tab.press("p")
  tab.press("w")
  wait(2s)
  tab.click("Cancel")
  expect clock(tab) == "5.0 s" and tab.is_visible("Pause")
  expect tab.has_text(css(".notice"), "Lead the warden")
}

test "a yes while it's paused starts the street afresh, and leaves it paused" {
  set_time_limit(120s)
  tab = open_paused()
  tab.resize(1440, 900)
  play(tab, 500, 505, 10s)
  expect filled_panels(tab) != [] and tab.texts(css(".tempo b")) != ["92", "136"]
  answer_new_card(tab, "Start over")
  wait(2s)
  expect tab.is_visible("Play") and filled_panels(tab) == []
  expect street_color(tab, 330, 370) == orange
  expect clock(tab) == "0.0 s" and tab.texts(css(".tempo b")) == ["92", "136"]
}
