// The scene, where the eggs are handled.
import browser
import ./draw/backdrop { draw_backdrop }
import ./draw/pen { Pen, animate, paint, placed }
import ./draw/scene { draw_egg, draw_scene }
import ./game
import ./layout
import ./orders
import ./point { Point }
import ./tags { Tags }
import ./tray { dish_under }

// In the scene's units, this is room for a carried egg and its shadow.
const aloft_size = 220.0

pub view Stage() {
  var pointer = Point {}

  <div class="stage">
    <canvas
      id="backdrop"
      aria-hidden="true"
      on.mount={await paint(element, layout.width, layout.height, draw_backdrop)}
    ></canvas>
    <canvas
      id="scene"
      role="img"
      aria-label="A hot spring, a basket of eggs and a board"
      class.over-egg={layout.nest_under(game.kitchen, @pointer) is not none}
      on.mount={await animate(element, layout.width, layout.height, draw_scene)}
      on.pointerdown={
        if event.button == 0 { game.press(event.id, point_of(event), pixel_of(event)) }
      }
      on.pointermove={
        @pointer = point_of(event)
        game.slide(event.id, @pointer, event.time_stamp)
        orders.aim(event.id, dish_under(event))
      }
      on.pointerup={
        orders.drop_on(event.id, dish_under(event))
        game.lift(event.id, event.time_stamp)
      }
      on.pointercancel={
        orders.aim(event.id, none)
        game.cancel(event.id)
      }
      // A long press holds an egg still, and mustn't open a menu.
      on.contextmenu={event.prevent_default()}
    ></canvas>
    <Tags/>
  </div>
  for nest, piece in game.kitchen.pieces key nest {
    if game.has(:dishes) and piece.place == :carried { <Aloft nest={nest}/> }
  }
}

// An egg that may be on its way to a dish has a canvas of its own, which can leave the scene.
view Aloft(nest: Size) {
  live corner = aloft_corner(nest) * (100.0 / layout.width)

  <canvas
    class="aloft"
    aria-hidden="true"
    style.left="{@corner.x}cqw"
    style.top="{@corner.y}cqw"
    style.width="{100.0 * aloft_size / layout.width}cqw"
    on.mount={await animate(element, aloft_size, aloft_size, pen => draw_aloft(pen, nest))}
  ></canvas>
}

fn aloft_corner(nest: Size) -> Point {
  game.poses.of(nest).center - Point { x: aloft_size, y: aloft_size } / 2.0
}

fn draw_aloft(pen: Pen, nest: Size) {
  corner = Point {} - aloft_corner(nest)
  placed(pen, corner, 0.0, () => draw_egg(pen, nest, game.kitchen.pieces[nest]))
}

// How many of the scene's units a CSS pixel covers.
fn pixel_of(event: PointerEvent) -> F64 { layout.width / event.width }

fn point_of(event: PointerEvent) -> Point { Point { x: event.x, y: event.y } * pixel_of(event) }
