// A small picture of an egg that has been cut open.
import browser
import ./cast
import ./draw/inside { draw_inside }
import ./draw/pen { paint }
import ./egg { Egg }
import ./layout { Pose }
import ./point { Point }

const size = 44.0

pub view CutEgg(nest: Size, egg: Egg) {
  <canvas
    key={(nest, egg.liquid.size)}
    aria-hidden="true"
    style.width="{size}px"
    on.mount={await paint_egg(element, nest, egg)}
  ></canvas>
}

// It keeps the egg as it was at first, though that one may go on turning.
fn paint_egg(canvas: HTMLCanvasElement, nest: Size, take egg: Egg) {
  pose = Pose { center: Point { x: size, y: size } / 2.0, radius: 15.5 }
  await paint(canvas, size, size, pen => draw_inside(pen, egg, pose, cast.shell_color(nest)))
}
