// Flat shapes on a canvas, one call each.
import browser
import math { tau }
import ../rules/point { Circle, Point, point, rising }

pub type Pen { context: CanvasRenderingContext2D }

// Returns a pen for which the canvas is `width` units across.
pub fn Pen.on(canvas: HTMLCanvasElement, width: F64) -> Pen? {
  context = try canvas.get_context("2d")
  scale = F64(canvas.width) / width
  context.set_transform(scale, 0, 0, scale, 0, 0)
  context.line_cap = :round
  context.line_join = :round
  Pen { context }
}

// Draws with the origin moved to `at`. `facing` is -1 for a mirror image.
pub fn Pen.placed(
  self,
  at: Point,
  draw: fn(),
  turn: F64 = 0.0,
  scale: F64 = 1.0,
  facing: F64 = 1.0,
) {
  @context.save()
  @context.translate(at.x, at.y)
  @context.scale(scale * facing, scale)
  @context.rotate(turn.to_radians())
  draw()
  @context.restore()
}

pub fn Pen.faded(self, opacity: F64, draw: fn()) {
  @context.save()
  @context.global_alpha = opacity.clamp(0.0, 1.0)
  draw()
  @context.restore()
}

pub fn Pen.clipped(self, width: F64, height: F64, draw: fn()) {
  @context.save()
  @context.begin_path()
  @context.rect(0, 0, width, height)
  @context.clip()
  draw()
  @context.restore()
}

// Draws everywhere but on these circles, which mustn't overlap.
pub fn Pen.around(self, holes: [Circle], draw: fn()) {
  if holes.is_empty() { return draw() }
  @context.save()
  @context.begin_path()
  @context.rect(-1000, -1000, 2000, 2000)
  for Circle { center, radius } in holes {
    @context.move_to(center.x + radius, center.y)
    @context.arc(center.x, center.y, radius, 0, tau)
  }

  @context.clip(:evenodd)
  draw()
  @context.restore()
}

pub fn Pen.disc(self, at: Point, radius: F64, color: Str) { @oval(at, radius, radius, color) }

pub fn Pen.oval(self, at: Point, across: F64, down: F64, color: Str, turn: F64 = 0.0) {
  @context.begin_path()
  @context.ellipse(at.x, at.y, across, down, turn.to_radians(), 0, tau)
  @fill(color)
}

// Draws the given fraction of an oval's edge, clockwise from the top.
pub fn Pen.hoop(self, at: Point, radius: Point, width: F64, color: Str, fraction: F64 = 1.0) {
  @context.begin_path()
  @context.ellipse(at.x, at.y, radius.x, radius.y, 0, -tau / 4.0, tau * (fraction - 0.25))
  @stroke(width, color)
}

pub fn Pen.ring(self, at: Point, radius: F64, width: F64, color: Str) {
  @hoop(at, point(radius, radius), width, color)
}

pub fn Pen.box(self, corner: Point, width: F64, height: F64, color: Str, rounding: F64 = 0.0) {
  @context.begin_path()
  @context.round_rect(corner.x, corner.y, width, height, rounding)
  @fill(color)
}

pub fn Pen.line(self, points: [Point], width: F64, color: Str) {
  @trace(points)
  @stroke(width, color)
}

pub fn Pen.polygon(self, points: [Point], color: Str) {
  @trace(points)
  @fill(color)
}

// A polygon that's grown by `padding` all round, which rounds its corners.
pub fn Pen.padded(self, points: [Point], padding: F64, color: Str) {
  @polygon(points, color)
  @context.close_path()
  @stroke(padding * 2.0, color)
}

pub fn Pen.curve(self, from: Point, control: Point, to: Point, width: F64, color: Str) {
  @trace([from])
  @context.quadratic_curve_to(control.x, control.y, to.x, to.y)
  @stroke(width, color)
}

// A feather or a leaf, which is pointed at both ends and widest toward its tip.
pub fn Pen.feather(self, root: Point, tip: Point, width: F64, color: Str) {
  belly = root.toward(tip, 0.72)
  side = point(root.y - tip.y, tip.x - root.x).with_length(width)
  @trace([root])
  @context.quadratic_curve_to(belly.x + side.x, belly.y + side.y, tip.x, tip.y)
  @context.quadratic_curve_to(belly.x - side.x, belly.y - side.y, root.x, root.y)
  @fill(color)
}

pub fn Pen.star(self, at: Point, radius: F64, spikes: Int, color: Str, waist: F64 = 0.45) {
  corners = List.filled_by(spikes * 2, i => {
    at + rising(F64(i) * 180.0 / F64(spikes)) * (if i % 2 == 0 { radius } else { radius * waist })
  })

  @polygon(corners, color)
}

// Fills a path that's written as in SVG.
pub fn Pen.shape(self, path: Str, color: Str) {
  @context.fill_style = color
  @context.fill(Path2D(path))
}

// Writes bold text that's centered on `at`.
pub fn Pen.label(self, text: Str, at: Point, size: F64, color: Str) {
  @context.font = "700 {size}px 'Helvetica Neue', Helvetica, Arial, sans-serif"
  @context.text_align = :center
  @context.text_baseline = :middle
  @context.fill_style = color
  @context.fill_text(text, at.x, at.y)
}

fn Pen.trace(self, points: [Point]) {
  @context.begin_path()
  for at in points { @context.line_to(at.x, at.y) }
}

fn Pen.fill(self, color: Str) {
  @context.fill_style = color
  @context.fill()
}

fn Pen.stroke(self, width: F64, color: Str) {
  @context.line_width = width
  @context.stroke_style = color
  @context.stroke()
}
