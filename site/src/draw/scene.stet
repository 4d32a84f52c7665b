// Everything in the scene that moves.
import browser
import math { tau }
import ../cast
import ../clock
import ../cutaway
import ../game
import ../layers { layer_count }
import ../layout { Pose }
import ../oval { Oval, radians }
import ../piece { Piece }
import ../point { Point }
import ../secrets { is_secret }
import ./inside { draw_inside }
import ./marks { draw_creep, draw_fingertip, draw_hint, draw_landing, draw_streaks }
import ./pen { Pen, fill, stroke, trace_oval }
import ./shell { draw_shadow, draw_shell }
import ./water { draw_ripples, draw_steam, draw_surface }

pub fn draw_scene(pen: Pen) {
  draw_surface(pen, clock.seconds)
  for nest, piece in game.kitchen.pieces {
    match piece.place {
      :basket => draw_egg(pen, nest, piece)
      :spring => draw_bather(pen, nest, piece)
      :board(_) => draw_spinner(pen, nest, piece)
      :carried | :served => continue
    }
  }

  draw_steam(pen, clock.seconds)
  for nest, piece in game.kitchen.pieces {
    if piece.place == :carried { draw_carried(pen, nest, piece) }
  }
}

pub fn draw_egg(pen: Pen, nest: Size, piece: Piece) {
  draw_shadow(pen, piece, game.poses.of(nest))
  if secrets.shows_insides {
    draw_inside(pen, piece.egg, game.poses.of(nest), cast.shell_color(nest))
  } else {
    draw_shell(pen, piece, game.poses.of(nest), cast.shell_color(nest))
  }
}

fn draw_carried(pen: Pen, nest: Size, piece: Piece) {
  finger = game.hands.finger_on(nest) else return
  if layout.place_under(finger) is some(place) { draw_landing(pen, place) }

  // Where there are dishes, the stage draws it, over them and the scene alike.
  if not game.has(:dishes) { draw_egg(pen, nest, piece) }
}

fn draw_spinner(pen: Pen, nest: Size, piece: Piece) {
  pose = game.poses.of(nest)
  draw_creep(pen, piece, pose)
  draw_streaks(pen, piece, pose)
  draw_egg(pen, nest, piece)
  if nest == game.chosen and not game.has_twirled { draw_hint(pen, pose, clock.seconds) }
  if piece.grip is some(grip) and grip.spin == 0 {
    draw_fingertip(pen, game.hands.finger_on(nest) else pose.center)
  }
}

fn draw_bather(pen: Pen, nest: Size, piece: Piece) {
  pose = game.poses.of(nest)
  draw_ripples(pen, pose.center, pose.radius, clock.seconds + F64(nest))
  if not is_secret(nest) { draw_set_count(pen, piece, pose) }
  draw_egg(pen, nest, piece)

  // The water tints it.
  trace_oval(pen, pose.center, Oval(pose.radius), radians(piece.egg.shell.angle))
  fill(pen, "rgb(120 225 220 / 0.14)")
}

// A bathing egg has a dash over it for each layer, which lights up when that layer sets.
fn draw_set_count(pen: Pen, piece: Piece, pose: Pose) {
  center = pose.center - Point { y: 3.0 }
  step = 0.75 * tau / F64(layer_count)
  for dash, ring in cutaway.rings(piece.egg).reversed() {
    start = 0.375 * tau + step * F64(dash)
    pen.begin_path()
    pen.arc(center.x, center.y, pose.radius * 1.58, start + 0.08, start + step - 0.08)
    color = if ring.state == :set { cutaway.color(ring.part, :set) } else { "rgb(10 60 70 / 0.35)" }
    stroke(pen, color, 4.0)
  }
}
