// Everything in the scene that moves.
import browser
import math { tau }
import ../cast
import ../cutaway
import ../game
import ../layers { layer_count }
import ../layout { Pose }
import ../oval { Oval, radians }
import ../piece { Piece }
import ../point { Point }
import ./pen { Pen, fill, stroke, trace_oval }
import ./shell { draw_shadow, draw_shell }
import ./water { draw_ripples, draw_steam, draw_surface }

pub fn draw_scene(pen: Pen) {
  pen.clear_rect(0, 0, layout.width, layout.height)
  draw_surface(pen, game.seconds)
  for nest, piece in game.kitchen.pieces { draw_piece(pen, nest, piece, game.poses[nest]) }
  draw_steam(pen, game.seconds)
}

fn draw_piece(pen: Pen, nest: Size, piece: Piece, pose: Pose) {
  draw_shadow(pen, piece, pose)
  if piece.place == :spring {
    draw_ripples(pen, pose.center, pose.radius, game.seconds + F64(nest))
    draw_set_count(pen, piece, pose)
  }

  draw_shell(pen, piece, pose, cast.shell_color(nest))
  if piece.place == :spring {
    trace_oval(pen, pose.center, Oval(pose.radius), radians(piece.egg.shell.angle))
    fill(pen, "rgb(90 205 205 / 0.16)")
  }
}

// A bathing egg has a dash over it for each layer, which lights up when that layer sets.
fn draw_set_count(pen: Pen, piece: Piece, pose: Pose) {
  center = pose.center - Point { y: 3.0 }
  step = 0.75 * tau / F64(layer_count)
  for dash, ring in cutaway.rings(piece.egg).reversed() {
    start = 0.375 * tau + step * F64(dash)
    pen.begin_path()
    pen.arc(center.x, center.y, pose.radius * 1.58, start + 0.08, start + step - 0.08)
    color = if ring.state == :set { cutaway.color(ring.part, :set) } else { "rgb(10 60 70 / 0.35)" }
    stroke(pen, color, 4.0)
  }
}
