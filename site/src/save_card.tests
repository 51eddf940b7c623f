import test_tabs { TestColor, becomes_true, wait }
import ./art/helpers as dabs { Dab, painted }
import ./helpers { circle, left_at_post, open_page, open_paused, red, saved_card, white }
import ./png_reader { Picture }
import ./rules/point { Point, point }
import ./rules/procedure { Procedure }

with test_tabs

test "the card is saved as a picture, with whatever panels it has so far" {
  tab = open_page()
  tab.click("Pause")
  tab.click("Save card")
  expect becomes_true(10s, () => tab.downloads().size == 1)
  tab.click("Play")
  wait(8s)
  tab.click("Save card")
  expect becomes_true(10s, () => tab.downloads().size == 2)
  files = tab.downloads()
  expect files.all(file => file.name == "in-case-of-samba.png" and file.body[1..4] == "PNG".bytes)
  expect files[1].body.size > files[0].body.size
}

test "the saved picture is 1944 by 3000 pixels" {
  tab = open_paused()
  tab.resize(1440, 900)
  card = Picture(saved_card(tab))
  expect (card.width, card.height()) == (1944, 3000)
}

fn saved_color(card: Picture, procedure: Procedure, at: Point) -> TestColor {
  corner = point(F64(12 + Int(procedure) % 3 * 212), F64(108 + Int(procedure) / 3 * 204))
  pixel = (corner + at) * 3.0
  card.color_at(pixel.x.to_int_clamped(), pixel.y.to_int_clamped())
}

test "on the saved card too, he and his arrows are clear of the numbers and the signs" {
  set_time_limit(120s)
  tab = open_page()
  wait(40s)
  tab.press("p")
  card = Picture(saved_card(tab))
  ink = TestColor { r: 25, g: 26, b: 56, a: 255 }
  wall = TestColor { r: 220, g: 235, b: 242, a: 255 }
  ground = TestColor { r: 183, g: 207, b: 220, a: 255 }
  skin = TestColor { r: 211, g: 154, b: 108, a: 255 }

  parade = left_at_post(40)
  for procedure in Procedure.all {
    panel = parade.card.panel(procedure) else continue
    paint = painted(procedure, panel.shot, :number)
    expect circle(point(19, 19), 12.4).all(at => saved_color(card, procedure, at) == ink)
    expect not paint.any(dab => dab.touches(point(6, 6), point(26, 26)))
    if procedure is :wave_on | :send_back {
      expect not paint.any(dab => dab.touches_a_sign())
      for sign in [point(24, 67), point(176, 67)] {
        expect circle(sign, 14).all(at => saved_color(card, procedure, at) == white)
      }

      // Low in each corner, all that isn't his is the wall, the ground or a float in its own place.
      for i in 0..2 * 50 * 64 {
        at = point(F64(i % 50 + i / 50 % 2 * 148 + 1), F64(i / 100 + 85))
        if [wall, ground].has(saved_color(card, procedure, at)) or at.y == 132.0 { continue }
        expect Dab { at, radius: 1.5 }.touches_a_small_float()
          or paint.any(dab => dab.at.distance_to(at) < dab.radius + 18.0)
      }
    } else if procedure != :nosing {
      // His face, gloves, shoes, cap and arrows are nowhere but where the model has them.
      for i in 0..198 * 148 {
        at = point(F64(i % 198 + 1), F64(i / 198 + 1))
        if at.distance_to(point(19, 19)) < 13.0 { continue }
        if [white, red, skin].has(saved_color(card, procedure, at)) {
          expect paint.any(dab => dab.at.distance_to(at) <= dab.radius + 0.5)
        }
      }
    }
  }
}
