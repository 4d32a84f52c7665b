// Breakfast's dishes. Each has a face like the eggs', which shows what it made of its last one.
import browser
import math { pi, tau }
import ../breakfast { Serving }
import ../cast
import ../dish { Dish, Verdict }
import ../layout { Pose }
import ../point { Point }
import ./inside { draw_inside }
import ./pen { Pen, fill, fill_glow, placed, stroke, trace_circle, trace_ellipse, trace_line }
import ./shell { Mood, draw_face }

// The drawing is this many units each way.
pub const size = 100.0

const cream = "#fbf0dc"
const leaf_green = "#6fb24a"
const nori_green = "#24402f"
const rice_white = "#fffdf6"

pub fn draw_dish(pen: Pen, dish: Dish, latest: Serving?) {
  trace_ellipse(pen, at(52.0, 93.0), 38.0, 5.0)
  fill(pen, "rgb(0 0 0 / 0.3)")
  match dish {
    :rice => draw_rice(pen)
    :toast => draw_toast(pen)
    :ramen => draw_ramen(pen)
    :lunch_box => draw_lunch_box(pen)
  }

  placed(pen, at(50.0, 69.0), 0.0, () => {
    pen.scale(0.32, 0.32)
    draw_face(pen, mood(latest?.verdict))
  })

  if latest is some(serving) and serving.verdict == :right {
    pose = Pose { center: at(50.0, 34.0), radius: 18.0 }
    draw_inside(pen, serving.egg, pose, cast.shell_color(serving.nest))
    for (x, y) in [(12.0, 14.0), (88.0, 20.0), (76.0, 7.0)] { draw_sparkle(pen, at(x, y)) }
  }
}

fn at(x: F64, y: F64) -> Point { Point { x, y } }

fn mood(verdict: Verdict?) -> Mood {
  match verdict {
    none => :calm
    some(:right) => :blissful
    some(:too_runny) => :dizzy
    some(:too_firm) => :startled
  }
}

fn draw_rice(pen: Pen) {
  draw_wisps(pen)
  for step in 0..=6 {
    angle = pi * (F64(step) / 6.0 - 0.5)
    trace_circle(pen, at(50.0 + 27.0 * angle.sin(), 50.0 - 17.0 * angle.cos()), 11.0)
    fill(pen, rice_white)
  }

  trace_circle(pen, at(50.0, 50.0), 20.0)
  fill(pen, rice_white)
  for grain in 0..14 {
    center = at(23.0 + 4.1 * F64(grain), 46.0 - F64(grain * 5 % 7) * 2.4)
    placed(pen, center, F64(grain), () => trace_ellipse(pen, Point {}, 2.4, 1.0))
    fill(pen, "#ddd2b9")
  }

  draw_bowl(pen, 41.0, "#bcdcec", rim: "#35558f")
}

fn draw_toast(pen: Pen) {
  trace_ellipse(pen, at(50.0, 85.0), 47.0, 10.0)
  fill(pen, "#e9eefb")
  trace_ellipse(pen, at(50.0, 84.5), 41.0, 7.0)
  stroke(pen, "#35558f", 1.5)

  pen.begin_path()
  pen.move_to(20, 85)
  pen.line_to(21, 42)
  pen.bezier_curve_to(2, 26, 20, 11, 50, 12)
  pen.bezier_curve_to(80, 11, 98, 26, 79, 42)
  pen.line_to(80, 85)
  pen.close_path()
  fill_glow(pen, at(50.0, 48.0), 44.0, "#eeb765", "#fbe7b8")
  stroke(pen, "#b9722f", 6.0)

  // A pat of butter is melting on it.
  trace_ellipse(pen, at(51.0, 39.0), 16.0, 10.0)
  fill(pen, "#fbd569")
  placed(pen, at(50.0, 36.0), -0.2, () => draw_block(pen, at(-9.0, -7.0), 18.0, 14.0, "#fff3ae"))
}

fn draw_ramen(pen: Pen) {
  draw_wisps(pen)
  for lean in [0.0, 7.0] {
    trace_line(pen, [at(62.0, 46.0), at(88.0 + lean, 12.0 + lean)])
    stroke(pen, "#dcb681", 3.0)
  }

  placed(pen, at(24.0, 42.0), -0.3, () => draw_block(pen, at(-10.0, -20.0), 20.0, 28.0, "#35634a"))
  trace_ellipse(pen, at(50.0, 50.0), 44.0, 13.0)
  fill(pen, "#d9963f")
  stroke(pen, cream, 3.0)

  for (x, radius) in [
    (36.0, 16.0), (36.0, 11.0), (36.0, 6.0), (56.0, 19.0), (56.0, 14.0), (56.0, 9.0),
  ] {
    pen.begin_path()
    pen.arc(x, 51, radius, pi, tau)
    stroke(pen, "#ffe79a", 3.4)
  }

  // A slice of fish cake has a pink swirl.
  cake = at(76.0, 41.0)
  trace_circle(pen, cake, 9.5)
  fill(pen, rice_white)
  trace_line(pen, List.filled_by(20, i => cake + Point.toward(0.55 * F64(i), 0.33 * F64(i))))
  stroke(pen, "#ee6f92", 1.8)

  for (x, y) in [(16.0, 46.0), (24.0, 44.0), (46.0, 40.0), (62.0, 45.0)] {
    trace_circle(pen, at(x, y), 2.2)
    stroke(pen, leaf_green, 2.0)
  }

  draw_bowl(pen, 45.0, "#f58d6e", rim: cream)
}

fn draw_lunch_box(pen: Pen) {
  // The lid is propped up behind.
  placed(pen, at(52.0, 36.0), 0.08, () => draw_block(pen, at(-38.0, -22.0), 76.0, 44.0, "#5c9c86"))
  for leaf in 0..8 {
    trace_circle(pen, at(15.0 + 10.0 * F64(leaf), 49.0), 7.0)
    fill(pen, "#a5d86a")
  }

  // A rice ball, some broccoli and a tomato.
  trace_line(pen, [at(20.0, 50.0), at(32.0, 27.0), at(44.0, 50.0), at(20.0, 50.0)])
  fill(pen, rice_white)
  stroke(pen, rice_white, 10.0)
  draw_block(pen, at(26.0, 38.0), 12.0, 16.0, nori_green)
  for (x, y) in [(56.0, 40.0), (62.0, 33.0), (68.0, 40.0), (62.0, 45.0)] {
    trace_circle(pen, at(x, y), 6.5)
    fill(pen, "#2f6e35")
  }

  trace_circle(pen, at(78.0, 44.0), 9.0)
  fill_glow(pen, at(75.0, 40.0), 10.0, "#ff9d8c", "#d93a2b")
  trace_line(pen, [at(74.0, 34.0), at(79.0, 36.5), at(83.0, 34.0)])
  stroke(pen, leaf_green, 2.5)

  pen.begin_path()
  pen.round_rect(8, 51, 84, 40, 10)
  glaze(pen, "#a9dfc5")
  trace_line(pen, [at(8.0, 52.0), at(92.0, 52.0)])
  stroke(pen, cream, 4.5)
}

fn draw_bowl(pen: Pen, half_width: F64, color: Str, rim: Str) {
  draw_block(pen, at(35.0, 84.0), 30.0, 9.0, rim)
  pen.begin_path()
  pen.ellipse(50, 52, half_width, 37, 0, 0, pi)
  glaze(pen, color)
  trace_line(pen, [at(50.0 - half_width, 52.0), at(50.0 + half_width, 52.0)])
  stroke(pen, rim, 4.5)
}

// The light comes from the top left, as it does on the eggs.
fn glaze(pen: Pen, color: Str) {
  fill(pen, color)
  fill_glow(pen, at(34.0, 56.0), 62.0, "rgb(255 255 255 / 0.3)", "rgb(60 30 20 / 0.25)")
}

fn draw_block(pen: Pen, corner: Point, width: F64, height: F64, color: Str) {
  pen.begin_path()
  pen.round_rect(corner.x, corner.y, width, height, min(width, height) / 5.0)
  fill(pen, color)
}

fn draw_wisps(pen: Pen) {
  for x in [38.0, 50.0, 62.0] {
    trace_line(pen, List.filled_by(9, i => at(x + 2.0 * (0.8 * F64(i)).sin(), 4.0 + 1.7 * F64(i))))
    stroke(pen, "rgb(255 255 255 / 0.35)", 2.2)
  }
}

fn draw_sparkle(pen: Pen, center: Point) {
  points = List.filled_by(8, i => Point.toward(tau * F64(i) / 8.0, [6.5, 2.0][i % 2]))
  trace_line(pen, points.map(point => center + point))
  fill(pen, "#ffd76a")
}
