// The parts of the scene that never move. They're painted once, on a canvas of their own.
import browser
import math { tau }
import random { Rng }
import ../layout {
  basket_center, basket_radius, board_top, ring_radius, spring_center, spring_half_height,
  spring_half_width,
}
import ../piece { Spot }
import ../point { Point }
import ./pen { Pen, fill, fill_glow, placed, stroke, trace_circle, trace_ellipse, trace_line }

pub fn draw_backdrop(pen: Pen) {
  // A fixed seed lays the same stones on every visit.
  var rng = random.new(7)
  draw_ground(pen, edit rng)
  draw_water(pen, edit rng)
  draw_rocks(pen, edit rng)
  draw_spout(pen)
  draw_basket(pen)
  draw_board(pen, edit rng)
}

fn between(edit rng: Rng, low: F64, high: F64) -> F64 { low + (high - low) * rng.float() }

fn anywhere(edit rng: Rng) -> Point {
  Point { x: rng.float() * layout.width, y: rng.float() * layout.height }
}

// A point round the spring, where a share of 1 is on the water's edge.
fn round_spring(angle: F64, share: F64) -> Point {
  spring_center
    + Point { x: angle.cos() * spring_half_width, y: angle.sin() * spring_half_height } * share
}

fn fill_with_shadow(pen: Pen, color: Str, blur: F64) {
  pen.save()
  pen.shadow_color = "rgb(0 0 0 / 0.55)"
  pen.shadow_blur = blur
  pen.shadow_offset_x = blur / 4.0
  pen.shadow_offset_y = blur / 2.5
  fill(pen, color)
  pen.restore()
}

fn draw_ground(pen: Pen, edit rng: Rng) {
  pen.begin_path()
  pen.rect(0, 0, layout.width, layout.height)
  fill_glow(pen, spring_center, 620.0, "#3d4f52", "#1f2a30")

  for _ in 0..2200 {
    trace_ellipse(pen, anywhere(edit rng), between(edit rng, 1.0, 3.5), between(edit rng, 1.0, 2.5))
    fill(pen, "hsl(195 10% {between(edit rng, 10.0, 48.0)}% / 0.35)")
  }

  // Moss grows in clumps where the steam reaches.
  for _ in 0..34 {
    clump = round_spring(rng.float() * tau, between(edit rng, 1.1, 1.3))
    for _ in 0..70 {
      tuft = clump + Point { x: rng.normal() * 11.0, y: rng.normal() * 8.0 }
      trace_circle(pen, tuft, between(edit rng, 1.5, 4.5))
      fill(pen, "hsl({between(edit rng, 80.0, 120.0)} 34% {between(edit rng, 20.0, 36.0)}% / 0.7)")
    }
  }
}

fn draw_water(pen: Pen, edit rng: Rng) {
  trace_ellipse(pen, spring_center, spring_half_width + 8.0, spring_half_height + 8.0)
  fill_glow(pen, spring_center, spring_half_width * 1.1, "#7fdcd2", "#1f8391")

  // Pebbles show dimly on the bottom.
  for _ in 0..110 {
    pebble = round_spring(rng.float() * tau, rng.float().sqrt())
    trace_ellipse(pen, pebble, between(edit rng, 6.0, 15.0), between(edit rng, 5.0, 10.0))
    fill(pen, "hsl(188 60% {between(edit rng, 18.0, 60.0)}% / 0.1)")
  }
}

fn draw_rocks(pen: Pen, edit rng: Rng) {
  count = 34
  for i in 0..count {
    // Every other rock is laid first, so that they don't overlap like tiles.
    position = (i * 2 + i * 2 / count) % count
    center = round_spring(tau * F64(position) / F64(count), between(edit rng, 1.05, 1.09))
    radius = between(edit rng, 17.0, 25.0)
    trace_rock(pen, center, radius, edit rng)
    gray = "hsl({between(edit rng, 190.0, 225.0)} 8% {between(edit rng, 33.0, 48.0)}%)"
    fill_with_shadow(pen, gray, 14.0)
    lit = center - Point { x: 7.0, y: 9.0 }
    fill_glow(pen, lit, radius * 1.6, "rgb(255 245 225 / 0.26)", "rgb(0 10 20 / 0.35)")
  }
}

// A rock is a rough polygon with its corners rounded off.
fn trace_rock(pen: Pen, center: Point, radius: F64, edit rng: Rng) {
  first_angle = rng.float() * tau
  var corners = List<Point>()
  for i in 0..7 {
    distance = radius * between(edit rng, 0.85, 1.3)
    corners.push(center + Point.toward(first_angle + tau * F64(i) / 7.0, distance))
  }

  start = (corners[6] + corners[0]) / 2.0
  pen.begin_path()
  pen.move_to(start.x, start.y)
  for i, corner in corners {
    next = (corner + corners[(i + 1) % 7]) / 2.0
    pen.quadratic_curve_to(corner.x, corner.y, next.x, next.y)
  }
}

fn draw_spout(pen: Pen) {
  placed(pen, layout.spout, 0.75, () => {
    pen.begin_path()
    pen.round_rect(-170, -10, 166, 20, 9)
    fill_with_shadow(pen, "#a3a650", 16.0)
    trace_line(pen, [Point { x: -170.0, y: -4.0 }, Point { x: -20.0, y: -4.0 }])
    stroke(pen, "rgb(255 255 215 / 0.4)", 4.0)
    for x in [-48.0, -104.0] {
      trace_line(pen, [Point { x, y: -10.0 }, Point { x, y: 10.0 }])
      stroke(pen, "#676a2b", 3.0)
    }

    trace_ellipse(pen, Point { x: -14.0 }, 12.0, 8.0)
    fill(pen, "#a7e6df")
    stroke(pen, "#e3dca0", 3.0)
  })
}

fn draw_basket(pen: Pen) {
  trace_circle(pen, basket_center, basket_radius)
  fill_with_shadow(pen, "#5d3d1c", 26.0)

  // Each round of cane goes over one rib and under the next.
  for round in 1..=13 {
    for rib in 0..16 {
      start = tau * (F64(rib) + F64(round % 2) / 2.0) / 16.0
      pen.begin_path()
      pen.arc(basket_center.x, basket_center.y, 7.6 * F64(round), start, start + tau / 21.0)
      stroke(pen, "hsl(35 50% {44 + (round * 7 + rib * 5) % 11}%)", 6.0)
    }
  }

  trace_circle(pen, basket_center, basket_radius)
  fill_glow(pen, basket_center, basket_radius, "rgb(40 20 0 / 0.1)", "rgb(40 20 0 / 0.5)")
  stroke(pen, "#cf9f5a", 11.0)
  for i in 0..48 {
    angle = tau * F64(i) / 48.0
    inner = basket_center + Point.toward(angle, basket_radius - 4.5)
    trace_line(pen, [inner, basket_center + Point.toward(angle + 0.06, basket_radius + 4.5)])
    stroke(pen, "#8a5f2a", 2.0)
  }
}

fn draw_board(pen: Pen, edit rng: Rng) {
  pen.begin_path()
  pen.round_rect(20, board_top, layout.width - 40.0, layout.height - board_top - 16.0, 22)
  fill_with_shadow(pen, "#dcb681", 30.0)
  fill_glow(
    pen,
    Point { x: 280.0, y: board_top },
    560.0,
    "rgb(255 240 205 / 0.4)",
    "rgb(130 75 25 / 0.25)",
  )
  stroke(pen, "#a97f49", 3.0)

  pen.save()
  pen.clip()
  for _ in 0..90 {
    y = between(edit rng, board_top - 10.0, layout.height)
    pen.begin_path()
    pen.move_to(0, y)
    (rise, fall) = (16.0 * rng.float(), 16.0 * rng.float())
    pen.bezier_curve_to(250, y - rise, 500, y + fall, layout.width, y)
    grain = "rgb(135 80 30 / {between(edit rng, 0.03, 0.14)})"
    stroke(pen, grain, between(edit rng, 0.5, 2.2))
  }

  pen.restore()

  for spot in Spot.all { draw_ring(pen, layout.spot_center(spot)) }
}

fn draw_ring(pen: Pen, center: Point) {
  trace_circle(pen, center + Point { x: 1.0, y: 1.5 }, ring_radius)
  stroke(pen, "rgb(255 245 220 / 0.55)", 2.0)
  trace_circle(pen, center, ring_radius)
  fill(pen, "rgb(120 70 25 / 0.13)")
  stroke(pen, "rgb(105 62 22 / 0.55)", 2.0)

  for i in 0..24 {
    angle = tau * F64(i) / 24.0
    length = if i % 6 == 0 { 10.0 } else { 5.0 }
    ends = [ring_radius - length, ring_radius].map(reach => center + Point.toward(angle, reach))
    trace_line(pen, ends)
    stroke(pen, "rgb(105 62 22 / 0.45)", 1.5)
  }
}
