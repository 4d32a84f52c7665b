// A small picture of an egg that has been cut open.
import browser
import ./cast
import ./draw/inside { draw_inside }
import ./draw/pen { prepare }
import ./egg { Egg }
import ./layout { Pose }
import ./point { Point }

const size = 44.0

pub view CutEgg(nest: Size, egg: Egg) {
  <canvas
    key={(nest, egg.liquid.size)}
    aria-hidden="true"
    style.width="{size}px"
    on.mount={paint(element, nest, egg)}
  ></canvas>
}

fn paint(canvas: HTMLCanvasElement, nest: Size, egg: Egg) {
  pen = prepare(canvas, size, size) else return
  pose = Pose { center: Point { x: size, y: size } / 2.0, radius: 15.5 }
  draw_inside(pen, egg, pose, cast.shell_color(nest))
}
