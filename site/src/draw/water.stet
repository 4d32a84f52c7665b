// The life in the spring. It's all worked out from the time, and keeps no state.
import browser
import math { pi }
import ../layout { spring_center }
import ../point { Point }
import ./pen { Pen, fill, fill_glow, placed, stroke, trace_circle, trace_line }

// A number from 0 to 1 that looks random, and is always the same for the same `number`.
fn scatter(number: Int) -> F64 { (F64(number % 1000).sin() * 43758.5).floor_mod(1.0) }

fn somewhere_on_water(number: Int) -> Point {
  (across, down) = (scatter(2 * number + 1) - 0.5, scatter(2 * number + 2) - 0.5)
  spring_center + Point { x: 330.0 * across, y: 140.0 * down }
}

pub fn draw_surface(pen: Pen, seconds: F64) {
  draw_ripples(pen, layout.spout + Point { x: 6.0, y: 8.0 }, 3.0, seconds * 1.6)

  for i in 0..14 {
    age = seconds * 0.45 + scatter(i)
    life = age.floor_mod(1.0)
    trace_circle(pen, somewhere_on_water(i + 14 * age.floor().to_int_clamped()), 1.0 + 5.0 * life)
    stroke(pen, "rgb(255 255 255 / {0.55 * (life * pi).sin()})", 1.2)
  }

  for i in 0..3 {
    drift = seconds * 0.035 + 2.2 * F64(i)
    center = spring_center + Point { x: 172.0 * drift.cos(), y: 84.0 * drift.sin() }
    placed(pen, center, drift * 3.0, () => draw_maple_leaf(pen, "hsl({4 + 12 * i} 78% 52%)"))
  }
}

pub fn draw_ripples(pen: Pen, center: Point, radius: F64, seconds: F64) {
  for i in 0..3 {
    life = (seconds * 0.5 + F64(i) / 3.0).floor_mod(1.0)
    trace_circle(pen, center, radius + 22.0 * life)
    stroke(pen, "rgb(255 255 255 / {0.5 * (1.0 - life)})", 1.5)
  }
}

fn draw_maple_leaf(pen: Pen, color: Str) {
  var outline: List<Point> = [Point { y: 3.0 }]
  for lobe in -3..=3 {
    angle = 0.68 * F64(lobe)
    outline.push(Point.toward(angle - 0.34, 5.5))
    outline.push(Point.toward(angle, 15.0 - 1.9 * F64(lobe.abs())))
  }

  trace_line(pen, outline)
  fill(pen, color)
  trace_line(pen, [Point {}, Point { x: 1.0, y: 11.0 }])
  stroke(pen, color, 1.2)
}

pub fn draw_steam(pen: Pen, seconds: F64) {
  for i in 0..9 {
    life = (seconds * 0.11 + F64(i) / 9.0).floor_mod(1.0)
    center = somewhere_on_water(i) + Point { x: 46.0 * life, y: 25.0 - 95.0 * life }
    radius = 42.0 + 50.0 * life
    trace_circle(pen, center, radius)
    mist = "rgb(255 255 255 / {0.24 * (life * pi).sin()})"
    fill_glow(pen, center, radius, mist, "rgb(255 255 255 / 0)")
  }
}
