import test_tabs { BrowserTab, TestColor, becomes_true, css, wait }
import ./art/helpers as dabs { Dab, number_area, painted, revision_area }
import ./helpers {
  clock, filled_panels, green, open_page, open_paused, orange, point_at_street, red, saved_card,
  start_toward, white,
}
import ./rules/anatomy { Limb }
import ./rules/parade { Parade, post }
import ./rules/point { Point, point, rising }
import ./rules/school { School }
import ./png_reader { Picture }

with test_tabs

// What the card holds after the warden has been left at his post for this long.
fn expected_shot(procedure: Procedure, seconds: Int) -> Snapshot {
  var parade = Parade()
  for _ in 0..seconds * 120 { parade.tick(post) }
  parade.card.panel(procedure)?.shot else panic("the panel is blank")
}

test "a panel and its report show the pose that he struck, in the colors that he wore" {
  tab = open_page()
  tab.resize(1920, 1200)
  wait(8s)
  first = expected_shot(:first_contact, 8)
  second = expected_shot(:all_parrot, 8)
  for (procedure, shot, vest) in [
    (Procedure.first_contact, first, orange),
    (Procedure.all_parrot, second, green),
  ] {
    panel = ".panel:nth-child({procedure.number()})"
    tab.click(css("{panel} button"))
    for (canvas, labels) in [
      (css(".report canvas"), Labels.unlabeled),
      (css("{panel} canvas"), Labels.number),
    ] {
      framing = diagram.framing(procedure, shot, labels)
      on_vest = framing.feet + shot.pose.chest.toward(shot.pose.waist, 0.5) * framing.scale
      zoom = tab.bounding_box(canvas).width / diagram.width
      at = on_vest * zoom
      expect tab.color_at(canvas, at.x, at.y) == vest
      for arm in [Limb.left_arm, Limb.right_arm] {
        glove = (framing.feet + shot.pose.limb(arm).tip * framing.scale) * zoom
        expect tab.color_at(canvas, glove.x, glove.y) == white
      }
    }

    tab.press("escape")
  }
}

// The top left corner and the size of a panel's labels, in the units of its picture.
fn areas_of(tab: BrowserTab, procedure: Procedure, labels: Str) -> List<(Point, Point)> {
  slot = ".panel:nth-child({procedure.number()})"

  // They're measured at one moment, since the panel may be moving.
  boxes = tab.bounding_boxes(css("{slot} canvas, {slot} {labels}"))
  picture = boxes[0]
  zoom = picture.width / diagram.width
  boxes[1..].map(box => {
    (point(box.x - picture.x, box.y - picture.y) / zoom, point(box.width, box.height) / zoom)
  })
}

test "in a window of any size, each label keeps to its own part of the picture" {
  set_time_limit(120s)
  tab = open_page()
  wait(40s)
  tab.press("p")
  wait(1s)
  for width in [240, 280, 310, 320, 360, 390, 460, 465, 620, 768, 899, 900, 1024, 1440, 2560] {
    for height in [400, 560, 1440] {
      tab.resize(width, height)
      for (label, (corner, size)) in [(".numeral", number_area), (".revision", revision_area)] {
        (at, extent) = areas_of(tab, :split_arms, label)[0]
        expect corner.x <= at.x and at.x + extent.x <= corner.x + size.x
        expect corner.y <= at.y and at.y + extent.y <= corner.y + size.y
        expect not tab.overflows_horizontally(css(label))
      }
    }
  }
}

test "the number is already at the picture's edge as a new panel is stamped on the card" {
  tab = open_page()
  tab.set_frame_rate(10)
  expect becomes_true(5s, () => tab.count(css(".print")) == 1)
  (corner, _) = areas_of(tab, :first_contact, ".numeral")[0]
  expect 0.0 < corner.x < 6.0
}

test "after 40 seconds no label covers him or an arrow, and they cover no sign" {
  set_time_limit(120s)
  tab = open_page()
  wait(40s)
  tab.press("p")
  wait(1s)
  expect filled_panels(tab) == ["1", "2", "5", "6", "7", "8", "9", "10", "11"]
  expect tab.count(css(".revision")) == 3

  var parade = Parade()
  for _ in 0..40 * 120 { parade.tick(post) }
  for (width, height) in [(1440, 900), (390, 800)] {
    tab.resize(width, height)
    for procedure in Procedure.all {
      panel = parade.card.panel(procedure) else continue
      paint = painted(procedure, panel.shot, labels_of(panel.revision))
      for (corner, size) in areas_of(tab, procedure, ":is(.numeral, .revision)") {
        expect not paint.any(dab => dab.touches(corner, size))
      }

      if procedure is :wave_on | :send_back { expect not paint.any(dab => dab.touches_a_sign()) }
    }
  }
}

test "a report traces the first twitch to the first pulse, and the parade waits while it's read" {
  tab = open_page()
  wait(3s)
  tab.click(css(".print"))
  expect tab.texts(css(".report .by-parrot b")) == ["Left forearm"]
  expect tab.texts(css(".report li span"))
    == ["Still on duty.", "Parrot pulse no. 1, which entered by the left hand."]
  expect tab.texts(css(".floats"))
    == ["The parrot was waiting. The pineapple was waiting. The warden was calm."]
  wait(6s)
  tab.click("Return to the intersection")
  expect filled_panels(tab) == ["1"]
  wait(6s)
  expect filled_panels(tab).has("2")
}

test "a report says when he was holding a signal" {
  set_time_limit(120s)
  tab = open_page()
  var parade = Parade()
  while School.all.any(school => parade.traffic.truck(school).signal != :back_up) {
    for _ in 0..24 { parade.tick(post) }
    wait(200ms)
  }

  expect not filled_panels(tab).has("8")
  tab.press("w")
  wait(1s)
  tab.click(css(".panel:nth-child(8) button"))
  expect tab.texts(css(".report li b", showing: "arm"))
    == ["Left upper arm, left forearm, right upper arm, right forearm"]
  expect tab.has_text(css(".account"), "Holding the signal to reverse")
}

test "the card is saved as a picture, with whatever panels it has so far" {
  tab = open_page()
  tab.click("Pause")
  tab.click("Save card")
  expect becomes_true(10s, () => tab.downloads().size == 1)
  tab.click("Play")
  wait(8s)
  tab.click("Save card")
  expect becomes_true(10s, () => tab.downloads().size == 2)
  files = tab.downloads()
  expect files.all(file => file.name == "in-case-of-samba.png" and file.body[1..4] == "PNG".bytes)
  expect files[1].body.size > files[0].body.size
}

test "the saved picture is 1944 by 3000 pixels" {
  tab = open_paused()
  tab.resize(1440, 900)
  card = Picture(saved_card(tab))
  expect (card.width, card.height()) == (1944, 3000)
}

fn saved_color(card: Picture, procedure: Procedure, at: Point) -> TestColor {
  corner = point(F64(12 + Int(procedure) % 3 * 212), F64(108 + Int(procedure) / 3 * 204))
  pixel = (corner + at) * 3.0
  card.color_at(pixel.x.to_int_clamped(), pixel.y.to_int_clamped())
}

fn circle(center: Point, radius: F64) -> List<Point> {
  List.filled_by(90, i => center + rising(F64(i) * 4.0) * radius)
}

test "on the saved card too, he and his arrows are clear of the numbers and the signs" {
  set_time_limit(120s)
  tab = open_page()
  wait(40s)
  tab.press("p")
  card = Picture(saved_card(tab))
  ink = TestColor { r: 25, g: 26, b: 56, a: 255 }
  wall = TestColor { r: 220, g: 235, b: 242, a: 255 }
  ground = TestColor { r: 183, g: 207, b: 220, a: 255 }
  skin = TestColor { r: 211, g: 154, b: 108, a: 255 }

  var parade = Parade()
  for _ in 0..40 * 120 { parade.tick(post) }
  for procedure in Procedure.all {
    panel = parade.card.panel(procedure) else continue
    paint = painted(procedure, panel.shot, :number)
    expect circle(point(19, 19), 12.4).all(at => saved_color(card, procedure, at) == ink)
    expect not paint.any(dab => dab.touches(point(6, 6), point(26, 26)))
    if procedure is :wave_on | :send_back {
      expect not paint.any(dab => dab.touches_a_sign())
      for sign in [point(24, 67), point(176, 67)] {
        expect circle(sign, 14).all(at => saved_color(card, procedure, at) == white)
      }

      // Low in each corner, all that isn't his is the wall, the ground or a float in its own place.
      for i in 0..2 * 50 * 64 {
        at = point(F64(i % 50 + i / 50 % 2 * 148 + 1), F64(i / 100 + 85))
        if [wall, ground].has(saved_color(card, procedure, at)) or at.y == 132.0 { continue }
        expect Dab { at, radius: 1.5 }.touches_a_small_float()
          or paint.any(dab => dab.at.distance_to(at) < dab.radius + 18.0)
      }
    } else if procedure != :nosing {
      // His face, gloves, shoes, cap and arrows are nowhere but where the model has them.
      for i in 0..198 * 148 {
        at = point(F64(i % 198 + 1), F64(i / 198 + 1))
        if at.distance_to(point(19, 19)) < 13.0 { continue }
        if [white, red, skin].has(saved_color(card, procedure, at)) {
          expect paint.any(dab => dab.at.distance_to(at) <= dab.radius + 0.5)
        }
      }
    }
  }
}

test "a sign is whole even when his feathers reach it" {
  set_time_limit(120s)
  tab = open_paused(frame_rate: 5)
  start_toward(tab, point(440, 420))
  wait(19s)
  canvas = css(".panel:nth-child(7) canvas")
  zoom = tab.bounding_box(canvas).width / diagram.width
  for at in circle(point(24, 67), 14) + circle(point(176, 67), 14) {
    expect tab.color_at(canvas, at.x * zoom, at.y * zoom) == white
  }
}

// What a float did in this tick, with the warden left at his post, going by where it was.
fn movement(school: School, tick: Int) -> Text {
  var parade = Parade()
  for _ in 1..tick { parade.tick(post) }
  before = parade.traffic.position(school)
  parade.tick(post)
  step = (parade.traffic.position(school) - before) * school.facing
  if step != 0.0 {
    return if step > 0.0 { "advancing" } else { "reversing" }
  }

  match parade.traffic.truck(school).signal {
    :advance => "trying to advance"
    :wait => "waiting"
    :back_up => "trying to reverse"
  }
}

test "each report says what each float was doing" {
  set_time_limit(120s)
  tab = open_page()
  wait(20s)
  tab.press("p")
  var have_floats_differed = false
  for procedure in Procedure.all.filter(it => filled_panels(tab).has("{it.number()}")) {
    tick = expected_shot(procedure, 20).tick
    (parrot, pineapple) = (movement(:parrot, tick), movement(:pineapple, tick))
    if parrot != pineapple { have_floats_differed = true }
    tab.click(css(".panel:nth-child({procedure.number()}) button"))
    expect tab.has_text(css(".floats"), "parrot was {parrot}. The pineapple was {pineapple}.")
    tab.press("escape")
  }

  expect have_floats_differed
}

test "a report doesn't say that a float was reversing when it stood at the end of the lane" {
  tab = open_page()
  wait(8s)
  expect expected_shot(:split_arms, 8).traffic.truck(:parrot).progress == 0
  tab.click(css(".panel:nth-child(5) button"))
  expect tab.has_text(
    css(".floats"),
    "The parrot was trying to reverse. The pineapple was advancing.",
  )
}

test "panel 8 goes by his gloves even if a float has left, and its report says that it had" {
  set_time_limit(240s)
  tab = open_paused()
  tab.resize(1440, 900)
  start_toward(tab, point(500, 505))
  wait(42750ms)
  tab.press("w")
  wait(7250ms)
  point_at_street(tab, 700, 505)
  wait(13s)
  tab.press("p")
  expect clock(tab) == "63.0 s" and tab.texts(css(".panel:nth-child(8) .revision")) == ["Rev. 2"]
  tab.click(css(".panel:nth-child(8) button"))
  expect tab.texts(css(".reference"))[0].lower_ascii() == "figure 8 · observed at 61.5 seconds"
  expect tab.has_text(
    css(".floats"),
    "The parrot was through the intersection. The pineapple was reversing.",
  )
}
