// The whole card as one picture, to take home.
import ../rules/card { Card, RoundTime }
import ../rules/point { point }
import ../rules/procedure { Procedure, procedure_count }
import ../rules/ticks { in_seconds }
import ./colors { ink, paper, red, white }
import ./diagram
import ./pen { Pen }

const columns = 3
const gap = 12.0
const header_height = 84.0
const panel_height = diagram.height + 42.0
const panels_top = header_height + gap * 2.0
const footer_top = panels_top + F64(procedure_count / columns) * (panel_height + gap)
const footer_height = 64.0
const stamp_ink = "#22338f"
const faint = "#75736a"

pub const width = F64(columns) * (diagram.width + gap) + gap
pub const height = footer_top + footer_height + gap

pub const small_print =
  "Department of Traffic · Safety instructions · Do not remove from intersection"

pub fn stamp_words(stamp: RoundTime?) -> Text {
  time = stamp else return "Whistle both floats through to earn a stamp."
  "Intersection cleared in {in_seconds(time)}"
}

pub fn draw(pen: Pen, card: Card) {
  pen.box(point(0, 0), width, height, paper)
  pen.box(point(gap, gap), width - gap * 2.0, header_height, red, rounding: 8)
  pen.label("IN CASE OF SAMBA", point(width / 2.0, 48), 50, white)
  pen.label(small_print, point(width / 2.0, 80), 13, white)
  for i, procedure in Procedure.all {
    left = gap + F64(i % columns) * (diagram.width + gap)
    top = panels_top + F64(i / columns) * (panel_height + gap)
    pen.placed(point(left, top), () => draw_panel(pen, card, procedure))
  }

  middle = point(width / 2.0, footer_top + footer_height / 2.0)
  if card.stamp is none {
    pen.placed(middle, () => draw_stamp(pen, stamp_words(none), 16, faint, [(0.0, 1.0)]))
  } else {
    pen.placed(
      middle,
      () => draw_stamp(pen, stamp_words(card.stamp), 24, stamp_ink, [(0.0, 3.0), (5.0, 1.2)]),
      turn: -2,
    )
  }
}

// Each border is an inset and a thickness.
fn draw_stamp(pen: Pen, words: Str, size: F64, color: Str, borders: [(F64, F64)]) {
  for (inset, thickness) in borders {
    for (edge, paint) in [(inset, color), (inset + thickness, paper)] {
      pen.box(
        point(edge - 220.0, edge - 25.0),
        440.0 - edge * 2.0,
        50.0 - edge * 2.0,
        paint,
        rounding: 9.0 - edge,
      )
    }
  }

  pen.label(words, point(0, 1), size, color)
}

fn draw_panel(pen: Pen, card: Card, procedure: Procedure) {
  center = diagram.width / 2.0
  pen.box(point(-2, -2), diagram.width + 4.0, panel_height + 4.0, ink, rounding: 3)
  pen.box(point(0, 0), diagram.width, panel_height, white)
  if card.panel(procedure) is some(panel) {
    pen.clipped(
      diagram.width,
      diagram.height,
      () => diagram.draw(pen, procedure, panel.shot, :number),
    )
    (first, second) = in_two_lines(procedure.caption)
    pen.label(first, point(center, diagram.height + 14.0), 13, ink)
    pen.label(second, point(center, diagram.height + 29.0), 13, ink)
  } else {
    pen.label("No incident reported.", point(center, panel_height / 2.0), 13, faint)
  }

  pen.disc(point(19, 19), 13, ink)
  pen.label("{procedure.number()}", point(19, 20), 15, white)
}

// Breaks a caption at the space that's nearest its middle.
fn in_two_lines(caption: Str) -> (Str, Str) {
  spaces = List.filled_by(caption.size, i => i).filter(i => caption[i] == ' ')
  at = spaces.min_by(i => (i * 2 - caption.size).abs()) else return (caption, "")
  (caption[..at], caption[at + 1..])
}

expect in_two_lines("Return warden to the upright position.")
  == ("Return warden to the", "upright position.")

expect in_two_lines("Samba.") == ("Samba.", "")
