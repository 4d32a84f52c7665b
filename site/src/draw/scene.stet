// Everything in the scene that moves.
import browser
import ../cast
import ../game
import ../layout
import ./pen { Pen }
import ./shell { draw_shadow, draw_shell }
import ./water { draw_steam, draw_surface }

pub fn draw_scene(pen: Pen) {
  pen.clear_rect(0, 0, layout.width, layout.height)
  draw_surface(pen, game.seconds)
  for nest, piece in game.kitchen.pieces {
    pose = layout.pose(piece.place, nest)
    draw_shadow(pen, piece, pose)
    draw_shell(pen, piece, pose, cast.shell_color(nest))
  }

  draw_steam(pen, game.seconds)
}
