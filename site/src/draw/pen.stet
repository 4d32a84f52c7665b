// What all of the drawings share.
import browser
import math { pi, tau }
import ../oval { Oval }
import ../point { Point }

pub type Pen = CanvasRenderingContext2D

// Each canvas has this many pixels across a unit of its drawing, to be sharp on a fine screen.
const sharpness = 2.0

// When the browser's graphics restart, it wipes each canvas and resets its pen. Everything is drawn
// through `paint` or `animate`, which put both right for as long as they're awaited.
pub fn paint(canvas: HTMLCanvasElement, width: F64, height: F64, draw: fn(Pen)) {
  loop {
    draw(prepare(canvas, width, height) else return)
    _ = await canvas.next_contextrestored()
  }
}

// Clears the canvas and draws it afresh at each frame.
pub fn animate(canvas: HTMLCanvasElement, width: F64, height: F64, draw: fn(Pen)) {
  pen = prepare(canvas, width, height) else return
  canvas.on_contextrestored(_ => _ = prepare(canvas, width, height))
  loop {
    pen.clear_rect(0, 0, width, height)
    draw(pen)
    _ = await Window.next_frame()
  }
}

fn prepare(canvas: HTMLCanvasElement, width: F64, height: F64) -> Pen? {
  canvas.width = (width * sharpness).to_int_clamped()
  canvas.height = (height * sharpness).to_int_clamped()
  pen = try canvas.get_context("2d")
  pen.scale(sharpness, sharpness)
  pen.line_cap = :round
  pen.line_join = :round
  pen
}

// Draws something about the origin, which is moved to `center` and turned by `angle`.
pub fn placed(pen: Pen, center: Point, angle: F64, draw: fn()) {
  pen.save()
  pen.translate(center.x, center.y)
  pen.rotate(angle)
  draw()
  pen.restore()
}

pub fn fill(pen: Pen, color: Str) {
  pen.fill_style = color
  pen.fill()
}

pub fn stroke(pen: Pen, color: Str, width: F64) {
  pen.stroke_style = color
  pen.line_width = width
  pen.stroke()
}

pub fn trace_ellipse(pen: Pen, center: Point, half_width: F64, half_height: F64) {
  pen.begin_path()
  pen.ellipse(center.x, center.y, half_width, half_height, 0, 0, tau)
}

pub fn trace_circle(pen: Pen, center: Point, radius: F64) {
  trace_ellipse(pen, center, radius, radius)
}

pub fn trace_line(pen: Pen, points: [Point]) {
  pen.begin_path()
  for point in points { pen.line_to(point.x, point.y) }
}

pub fn trace_oval(pen: Pen, center: Point, oval: Oval, angle: F64) {
  pen.begin_path()
  pen.ellipse(center.x, center.y, oval.side, oval.base, angle, 0, pi)
  pen.ellipse(center.x, center.y, oval.side, oval.tip, angle, pi, tau)
  pen.close_path()
}

// Fills the path with a color that changes from `inner` at `center` to `outer` at `radius`.
pub fn fill_glow(pen: Pen, center: Point, radius: F64, inner: Str, outer: Str) {
  glow = pen.create_radial_gradient(center.x, center.y, 0, center.x, center.y, radius)
  glow.add_color_stop(0, inner)
  glow.add_color_stop(1, outer)
  pen.fill_style = glow
  pen.fill()
}
