// The marks that explain what's being done to an egg.
import browser
import math { tau }
import ../layout { Pose, ring_radius }
import ../oval { radians }
import ../piece { Piece, Place }
import ../point { Point }
import ../wheel { turns }
import ./pen { Pen, fill, placed, stroke, trace_circle, trace_ellipse, trace_line }

const creep_red = "#c8372d"

// Lights up the place where a carried egg would land.
pub fn draw_landing(pen: Pen, place: Place) {
  match place {
    :basket => trace_circle(pen, layout.basket_center, layout.basket_radius + 8.0)
    :spring => trace_ellipse(
      pen,
      layout.spring_center,
      layout.spring_half_width - 12.0,
      layout.spring_half_height - 18.0,
    )
    :board(spot) => trace_circle(pen, layout.spot_center(spot), ring_radius)
    :carried | :served => return
  }

  fill(pen, "rgb(255 250 225 / 0.2)")
  stroke(pen, "rgb(255 250 225 / 0.85)", 3.0)
}

// A line follows the egg's pointed end from where a finger stopped it. It spirals slowly inward,
// so that whole turns can be counted.
pub fn draw_creep(pen: Pen, piece: Piece, pose: Pose) {
  start = radians(piece.mark() else return)
  creep = turns(piece.creep() else return)
  steps = (creep.abs() * 48.0).to_int_clamped(1, 600)
  path = List.filled_by(steps + 1, step => {
    gone = creep * F64(step) / F64(steps)
    pose.center
      + Point.toward(start + tau * gone, ring_radius - 17.0 * (1.0 - 0.72.pow(gone.abs())))
  })

  trace_line(pen, [-8.0, 7.0].map(out => pose.center + Point.toward(start, ring_radius + out)))
  stroke(pen, creep_red, 3.0)
  trace_line(pen, path)
  stroke(pen, creep_red, 3.0)
  trace_circle(pen, path[steps], 5.0)
  fill(pen, creep_red)
}

pub fn draw_fingertip(pen: Pen, at: Point) {
  trace_circle(pen, at, 21.0)
  fill(pen, "rgb(255 255 255 / 0.4)")
  stroke(pen, "white", 2.5)
  for radius in [4.0, 9.0, 14.0] {
    trace_ellipse(pen, at, radius * 0.85, radius)
    stroke(pen, "rgb(110 60 40 / 0.45)", 1.3)
  }
}

// Streaks of air trail a shell that's turning fast.
pub fn draw_streaks(pen: Pen, piece: Piece, pose: Pose) {
  speed = wheel.turns_a_second(piece.egg.shell.spin())
  if speed.abs() < 0.5 { return }

  for (lead, distance) in [(0.0, 86.0), (0.5 * tau, 76.0)] {
    head = radians(piece.egg.shell.angle) + lead - tau / 4.0
    pen.begin_path()
    pen.arc(pose.center.x, pose.center.y, distance, head, head - 0.4 * speed, speed > 0.0)
    stroke(pen, "rgb(255 255 255 / {min(0.6, 0.3 * (speed.abs() - 0.5))})", 3.0)
  }
}

// An arrow sweeps round the egg, the way that a finger should.
pub fn draw_hint(pen: Pen, pose: Pose, seconds: F64) {
  radius = ring_radius - 9.0
  placed(pen, pose.center, 1.2 + 0.45 * (seconds * 2.5).sin(), () => {
    pen.begin_path()
    pen.arc(0, 0, radius, -tau / 4.0 - 1.5, -tau / 4.0)
    stroke(pen, creep_red, 5.0)
    tip = Point { x: 14.0, y: 1.0 - radius }
    trace_line(pen, [tip, tip + Point { x: -17.0, y: -11.0 }, tip + Point { x: -17.0, y: 9.0 }])
    fill(pen, creep_red)
  })
}
