// An egg from the outside. It has a face, which shows how it's turning. The face goes by the shell
// alone, so it gives away nothing about the inside.
import browser
import math { pi }
import ../layout { Pose }
import ../oval { Oval, radians }
import ../piece { Piece }
import ../point { Point }
import ../wheel { turn_a_second }
import ./pen {
  Pen, fill, fill_glow, placed, stroke, trace_circle, trace_ellipse, trace_line, trace_oval,
}

const ink = "#3b2620"

pub type Mood = calm | dizzy | startled | blissful

pub fn draw_shadow(pen: Pen, piece: Piece, pose: Pose) {
  drop = pose.radius * (if piece.place == :carried { 0.5 } else { 0.13 })
  center = pose.center + Point { x: drop * 0.7, y: drop }
  for spread in [0.96, 1.0, 1.04, 1.08] {
    trace_oval(pen, center, Oval(pose.radius * spread), radians(piece.egg.shell.angle))
    fill(pen, "rgb(40 20 5 / 0.1)")
  }
}

pub fn draw_shell(pen: Pen, piece: Piece, pose: Pose, color: Str) {
  angle = radians(piece.egg.shell.angle)
  trace_oval(pen, pose.center, Oval(pose.radius), angle)
  fill(pen, color)

  // The light comes from the top left, however the egg has turned.
  lit = pose.center - Point { x: 0.35, y: 0.45 } * pose.radius
  fill_glow(pen, lit, pose.radius * 1.9, "rgb(255 225 190 / 0)", "rgb(105 55 25 / 0.4)")
  fill_glow(pen, lit, pose.radius * 0.85, "rgb(255 255 255 / 0.7)", "rgb(255 255 255 / 0)")

  placed(pen, pose.center, angle, () => {
    pen.scale(pose.radius / 100.0, pose.radius / 100.0)
    draw_towel(pen)
    draw_face(pen, mood(piece))
  })
}

fn mood(piece: Piece) -> Mood {
  if piece.place == :spring { return :blissful }
  if piece.egg.shell.spin().abs() > turn_a_second { return :dizzy }
  if piece.place == :carried or piece.egg.shell.spin() != 0 { :startled } else { :calm }
}

// A bather at a hot spring wears a folded towel on their head.
fn draw_towel(pen: Pen) {
  pen.begin_path()
  pen.round_rect(-36, -112, 72, 34, 9)
  fill(pen, "#35558f")
  for x in [-20.0, 20.0] {
    trace_line(pen, [Point { x, y: -108.0 }, Point { x, y: -82.0 }])
    stroke(pen, "#e9eefb", 5.0)
  }
}

pub fn draw_face(pen: Pen, mood: Mood) {
  for side in [-1.0, 1.0] {
    trace_ellipse(pen, Point { x: 57.0 * side, y: 26.0 }, 16.0, 10.0)
    fill(pen, "rgb(235 100 90 / 0.45)")
    draw_eye(pen, Point { x: 35.0 * side }, side, mood)
  }

  if mood == :calm or mood == :blissful {
    pen.begin_path()
    pen.arc(0, 20, 14, 0.15 * pi, 0.85 * pi)
    stroke(pen, ink, 6.0)
  } else {
    trace_ellipse(pen, Point { y: 32.0 }, 9.0, 11.0)
    fill(pen, ink)
  }
}

fn draw_eye(pen: Pen, center: Point, side: F64, mood: Mood) {
  match mood {
    :calm | :startled => {
      trace_circle(pen, center, 9.0)
      fill(pen, ink)
      trace_circle(pen, center - Point { x: 3.0, y: 3.0 }, 3.0)
      fill(pen, "white")
    }
    :dizzy => {
      corner = center + Point { x: 10.0 * side }
      trace_line(pen, [
        corner - Point { y: 11.0 },
        center - Point { x: 9.0 * side },
        corner + Point { y: 11.0 },
      ])
      stroke(pen, ink, 6.0)
    }
    :blissful => {
      pen.begin_path()
      pen.arc(center.x, center.y - 6.0, 14, 0.15 * pi, 0.85 * pi)
      stroke(pen, ink, 7.0)
    }
  }
}
