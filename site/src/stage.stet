// The scene, where the eggs are handled.
import browser
import ./draw/backdrop { draw_backdrop }
import ./draw/pen { prepare }
import ./draw/scene { draw_scene }
import ./game
import ./layout
import ./point { Point }
import ./tags { Tags }

pub view Stage() {
  var pointer = Point {}

  <div class="stage">
    <canvas id="backdrop" aria-hidden="true" on.mount={paint(element)}></canvas>
    <canvas
      id="scene"
      role="img"
      aria-label="A hot spring, a basket of eggs and a board"
      class.over-egg={layout.nest_under(game.kitchen, @pointer) is not none}
      on.mount={await animate(element)}
      on.pointerdown={
        if event.button == 0 { game.press(event.id, point_of(event), pixel_of(event)) }
      }
      on.pointermove={
        @pointer = point_of(event)
        game.slide(event.id, @pointer, event.time_stamp)
      }
      on.pointerup={game.lift(event.id, event.time_stamp)}
      on.pointercancel={game.cancel(event.id)}
      // A long press holds an egg still, and mustn't open a menu.
      on.contextmenu={event.prevent_default()}
    ></canvas>
    <Tags/>
  </div>
}

// How many of the scene's units a CSS pixel covers.
fn pixel_of(event: PointerEvent) -> F64 { layout.width / event.width }

fn point_of(event: PointerEvent) -> Point { Point { x: event.x, y: event.y } * pixel_of(event) }

fn paint(canvas: HTMLCanvasElement) {
  pen = prepare(canvas, layout.width, layout.height) else return
  draw_backdrop(pen)
}

fn animate(canvas: HTMLCanvasElement) {
  pen = prepare(canvas, layout.width, layout.height) else return
  loop {
    draw_scene(pen)
    _ = await Window.next_frame()
  }
}
