import test_tabs { BrowserTab, becomes_true, css, wait }
import ./art/helpers as dabs { number_area, painted, revision_area }
import ./helpers {
  circle, filled_panels, green, left_at_post, open_page, open_paused, orange, shot_at_post,
  start_toward, white,
}
import ./rules/anatomy { Limb }
import ./rules/point { Point, point }

with test_tabs

test "a panel and its report show the pose that he struck, in the colors that he wore" {
  tab = open_page()
  tab.resize(1920, 1200)
  wait(8s)
  first = shot_at_post(:first_contact, 8)
  second = shot_at_post(:all_parrot, 8)
  for (procedure, shot, vest) in [
    (Procedure.first_contact, first, orange),
    (Procedure.all_parrot, second, green),
  ] {
    panel = ".panel:nth-child({procedure.number()})"
    tab.click(css("{panel} button"))
    for (canvas, labels) in [
      (css(".report canvas"), Labels.unlabeled),
      (css("{panel} canvas"), Labels.number),
    ] {
      framing = diagram.framing(procedure, shot, labels)
      on_vest = framing.feet + shot.pose.chest.toward(shot.pose.waist, 0.5) * framing.scale
      zoom = tab.bounding_box(canvas).width / diagram.width
      at = on_vest * zoom
      expect tab.color_at(canvas, at.x, at.y) == vest
      for arm in [Limb.left_arm, Limb.right_arm] {
        glove = (framing.feet + shot.pose.limb(arm).tip * framing.scale) * zoom
        expect tab.color_at(canvas, glove.x, glove.y) == white
      }
    }

    tab.press("escape")
  }
}

// The top left corner and the size of a panel's labels, in the units of its picture.
fn areas_of(tab: BrowserTab, procedure: Procedure, labels: Str) -> List<(Point, Point)> {
  slot = ".panel:nth-child({procedure.number()})"

  // They're measured at one moment, since the panel may be moving.
  boxes = tab.bounding_boxes(css("{slot} canvas, {slot} {labels}"))
  picture = boxes[0]
  zoom = picture.width / diagram.width
  boxes[1..].map(box => {
    (point(box.x - picture.x, box.y - picture.y) / zoom, point(box.width, box.height) / zoom)
  })
}

test "in a window of any size, each label keeps to its own part of the picture" {
  set_time_limit(120s)
  tab = open_page()
  wait(40s)
  tab.press("p")
  wait(1s)
  for width in [240, 280, 310, 320, 360, 390, 460, 465, 620, 768, 899, 900, 1024, 1440, 2560] {
    for height in [400, 560, 1440] {
      tab.resize(width, height)
      for (label, (corner, size)) in [(".numeral", number_area), (".revision", revision_area)] {
        (at, extent) = areas_of(tab, :split_arms, label)[0]
        expect corner.x <= at.x and at.x + extent.x <= corner.x + size.x
        expect corner.y <= at.y and at.y + extent.y <= corner.y + size.y
        expect not tab.overflows_horizontally(css(label))
      }
    }
  }
}

test "the number is already at the picture's edge as a new panel is stamped on the card" {
  tab = open_page()
  tab.set_frame_rate(10)
  expect becomes_true(5s, () => tab.count(css(".print")) == 1)
  (corner, _) = areas_of(tab, :first_contact, ".numeral")[0]
  expect 0.0 < corner.x < 6.0
}

test "after 40 seconds no label covers him or an arrow, and they cover no sign" {
  set_time_limit(120s)
  tab = open_page()
  wait(40s)
  tab.press("p")
  wait(1s)
  expect filled_panels(tab) == ["1", "2", "5", "6", "7", "8", "9", "10", "11"]
  expect tab.count(css(".revision")) == 3

  parade = left_at_post(40)
  for (width, height) in [(1440, 900), (390, 800)] {
    tab.resize(width, height)
    for procedure in Procedure.all {
      panel = parade.card.panel(procedure) else continue
      paint = painted(procedure, panel.shot, labels_of(panel.revision))
      for (corner, size) in areas_of(tab, procedure, ":is(.numeral, .revision)") {
        expect not paint.any(dab => dab.touches(corner, size))
      }

      if procedure is :wave_on | :send_back { expect not paint.any(dab => dab.touches_a_sign()) }
    }
  }
}

test "a large sign is whole even when his feathers reach it" {
  set_time_limit(120s)
  tab = open_paused(frame_rate: 5)
  start_toward(tab, point(440, 420))
  wait(19s)
  canvas = css(".panel:nth-child(7) canvas")
  zoom = tab.bounding_box(canvas).width / diagram.width
  for at in circle(point(24, 67), 14) + circle(point(176, 67), 14) {
    expect tab.color_at(canvas, at.x * zoom, at.y * zoom) == white
  }
}
