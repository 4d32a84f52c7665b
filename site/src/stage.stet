// The scene, where the eggs are handled.
import browser
import ./draw/backdrop { draw_backdrop }
import ./draw/pen { prepare }
import ./draw/scene { draw_scene }
import ./layout
import ./tags { Tags }

pub view Stage() {
  <div class="stage">
    <canvas id="backdrop" aria-hidden="true" on.mount={paint(element)}></canvas>
    <canvas
      id="scene"
      role="img"
      aria-label="A hot spring, a basket of eggs and a board"
      on.mount={await animate(element)}
    ></canvas>
    <Tags/>
  </div>
}

fn paint(canvas: HTMLCanvasElement) {
  pen = prepare(canvas, layout.width, layout.height) else return
  draw_backdrop(pen)
}

fn animate(canvas: HTMLCanvasElement) {
  pen = prepare(canvas, layout.width, layout.height) else return
  loop {
    draw_scene(pen)
    _ = await Window.next_frame()
  }
}
