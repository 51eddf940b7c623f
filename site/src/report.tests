import test_tabs { css, wait }
import ./helpers {
  clock, filled_panels, open_page, open_paused, point_at_street, shot_at_post, start_toward,
}
import ./rules/parade { Parade, post }
import ./rules/point { point }

with test_tabs

test "a report traces the first twitch to the first pulse, and the parade waits while it's read" {
  tab = open_page()
  wait(3s)
  tab.click(css(".print"))
  expect tab.texts(css(".report .by-parrot b")) == ["Left forearm"]
  expect tab.texts(css(".report li span"))
    == ["Still on duty.", "Parrot pulse no. 1, which entered by the left hand."]
  expect tab.texts(css(".floats"))
    == ["The parrot was waiting. The pineapple was waiting. The warden was calm."]
  wait(6s)
  tab.click("Return to the intersection")
  expect filled_panels(tab) == ["1"]
  wait(6s)
  expect filled_panels(tab).has("2")
}

test "a report says when he was holding a signal" {
  set_time_limit(120s)
  tab = open_page()
  var parade = Parade()
  while School.all.any(school => parade.traffic.truck(school).signal != :back_up) {
    for _ in 0..24 { parade.tick(post) }
    wait(200ms)
  }

  expect not filled_panels(tab).has("8")
  tab.press("w")
  wait(1s)
  tab.click(css(".panel:nth-child(8) button"))
  expect tab.texts(css(".report li b", showing: "arm"))
    == ["Left upper arm, left forearm, right upper arm, right forearm"]
  expect tab.has_text(css(".account"), "Holding the signal to reverse")
}

// What a float did in this tick, with the warden left at his post, going by where it was.
fn movement(school: School, tick: Int) -> Text {
  var parade = Parade()
  for _ in 1..tick { parade.tick(post) }
  before = parade.traffic.position(school)
  parade.tick(post)
  step = (parade.traffic.position(school) - before) * school.facing
  if step != 0.0 {
    return if step > 0.0 { "advancing" } else { "reversing" }
  }

  match parade.traffic.truck(school).signal {
    :advance => "trying to advance"
    :wait => "waiting"
    :back_up => "trying to reverse"
  }
}

test "each report says what each float was doing" {
  set_time_limit(120s)
  tab = open_page()
  wait(20s)
  tab.press("p")
  var have_floats_differed = false
  for procedure in Procedure.all.filter(it => filled_panels(tab).has("{it.number()}")) {
    tick = shot_at_post(procedure, 20).tick
    (parrot, pineapple) = (movement(:parrot, tick), movement(:pineapple, tick))
    if parrot != pineapple { have_floats_differed = true }
    tab.click(css(".panel:nth-child({procedure.number()}) button"))
    expect tab.has_text(css(".floats"), "parrot was {parrot}. The pineapple was {pineapple}.")
    tab.press("escape")
  }

  expect have_floats_differed
}

test "a report doesn't say that a float was reversing when it stood at the end of the lane" {
  tab = open_page()
  wait(8s)
  expect shot_at_post(:split_arms, 8).traffic.truck(:parrot).progress == 0
  tab.click(css(".panel:nth-child(5) button"))
  expect tab.has_text(
    css(".floats"),
    "The parrot was trying to reverse. The pineapple was advancing.",
  )
}

test "panel 8 goes by his gloves even if a float has left, and its report says that it had" {
  set_time_limit(240s)
  tab = open_paused()
  tab.resize(1440, 900)
  start_toward(tab, point(500, 505))
  wait(42750ms)
  tab.press("w")
  wait(7250ms)
  point_at_street(tab, 700, 505)
  wait(13s)
  tab.press("p")
  expect clock(tab) == "63.0 s" and tab.texts(css(".panel:nth-child(8) .revision")) == ["Rev. 2"]
  tab.click(css(".panel:nth-child(8) button"))
  expect tab.texts(css(".reference"))[0].lower_ascii() == "figure 8 · observed at 61.5 seconds"
  expect tab.has_text(
    css(".floats"),
    "The parrot was through the intersection. The pineapple was reversing.",
  )
}
