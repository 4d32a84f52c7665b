import math { tau }
import ./egg { Egg }
import ./piece { twirl }
import ./samples { Nest }
import ./wheel { turns_a_second }

// A kitchen, and the hands and the clock that a page would give it.
type Table { kitchen: Kitchen, hands: Hands, now: F64 = 0.0, pixel: F64 = 1.0 }

fn Table.new() -> Table {
  kitchen = Kitchen(Egg.raw(), Egg.cooked_for(360), Egg.cooked_for(660), spares: 3)
  Table { kitchen, hands: Hands() }
}

fn Table.press(edit self, at: Point, id: Int = 1) {
  _ = @hands.press(edit @kitchen, id, at, @pixel)
}

fn Table.slide(edit self, to: Point, id: Int = 1) { @hands.slide(edit @kitchen, id, to, @now) }
fn Table.lift(edit self, id: Int = 1) { @hands.lift(edit @kitchen, id, @now) }

fn Table.cook_to(edit self, nest: Size, seconds: Int) {
  @hands.cook_to(edit @kitchen, nest, seconds)
}

fn Table.place(self, nest: Size) -> Place { @kitchen.pieces[nest].place }
fn Table.spin(self, nest: Size) -> Int { @kitchen.pieces[nest].egg.shell.spin() }

// Each frame is 25 ms.
fn Table.run(edit self, frames: Int) {
  for _ in 0..frames {
    @now += 25.0
    @hands.hold(edit @kitchen, @now, 6)
    @kitchen.advance(6)
  }
}

const soft_egg = layout.spot_center(:middle)
const hard_egg = layout.spot_center(:right)
const spare_egg = layout.pose(:basket, 4).center
const water = layout.spring_center
const gravel = Point { x: 505.0, y: 30.0 }

test "a flick that ends over the spring spins the egg, and doesn't cook it" {
  var table = Table()
  table.press(soft_egg + Point { x: 60.0 })
  table.slide(water)
  table.run(4)
  table.lift()
  table.run(20)
  expect table.place(1) == :board(:middle) and table.spin(1) < -100_000
}

test "a drag that stays off the board carries the egg" {
  var table = Table()
  table.press(soft_egg)
  table.slide(water)
  table.run(8)
  expect table.place(1) == :carried
  table.lift()
  expect table.place(1) == :spring
}

test "a drag carries an egg however slowly it goes" {
  (nest, start) = each((1, soft_egg), (4, spare_egg))
  var table = Table()
  table.press(start)
  for step in 1..=150 {
    table.slide(start - Point { y: 0.9 * F64(step) })
    table.run(2)
  }

  expect table.place(nest) == :carried
}

test "a shaky finger still holds an egg quite still, until it's lifted" {
  var table = Table()
  table.kitchen.take_hold(1, twirl)
  table.run(40)
  table.press(soft_egg)
  for shake in [4.0, -5.0, 6.0] {
    table.slide(soft_egg + Point { x: shake })
    table.run(5)
    expect table.spin(1) == 0
  }

  table.lift()
  table.run(10)
  expect table.spin(1) > 0
}

test "a hasty tap that skids a little still stops a hard egg for good" {
  var table = Table()
  table.kitchen.take_hold(2, twirl)
  table.run(40)
  table.press(layout.spot_center(:right))
  table.run(2)

  table.slide(layout.spot_center(:right) + Point { x: 16.0 })
  table.lift()
  table.run(10)
  expect table.spin(2) == 0
}

test "a finger that drifts across a hard egg for two seconds doesn't flick it" {
  var table = Table()
  table.press(hard_egg)
  for drift in 1..=20 {
    table.run(4)
    table.slide(hard_egg + Point { x: F64(drift) })
  }

  table.lift()
  table.run(1)

  // The finger's own pace is a unit in a tenth of a second, which is 0.035 turns a second.
  expect table.spin(2).abs() < 3600
}

test "a hard egg that's twirled and stopped by one finger stays stopped if that skids as it lifts" {
  var table = Table()
  table.press(hard_egg + Point { y: -50.0 })
  table.slide(hard_egg + Point { x: 50.0 })
  table.run(20)
  expect table.spin(2) == 0

  table.slide(hard_egg + Point { x: 54.0, y: 3.0 })
  table.lift()
  table.run(10)
  expect table.spin(2) == 0
}

type Lever = Int where 50 <= it <= 100
type Pace = Int where 15 <= it <= 300

// The pace is in hundredths of a turn a second.
test "an egg takes up the pace of a finger that circles it, and never outruns it" (
  lever: Lever,
  pace: Pace,
  is_clockwise: Bool,
) {
  sign = if is_clockwise { 1.0 } else { -1.0 }
  finger_speed = F64(pace) / 100.0
  var table = Table()
  table.press(hard_egg + Point.toward(0.0, F64(lever)))
  for frame in 1..=30 {
    angle = sign * tau * finger_speed * F64(frame) / 40.0
    table.now += 25.0
    table.slide(hard_egg + Point.toward(angle, F64(lever)))
    table.hands.hold(edit table.kitchen, table.now, 6)
    table.kitchen.advance(6)
    expect 0.0 <= sign * turns_a_second(table.spin(2)) <= finger_speed
  }

  // A stroke is a chord, which is up to a hundredth shorter than the finger's arc.
  expect sign * turns_a_second(table.spin(2)) >= 0.99 * finger_speed
}

type Offset = Int where -70 <= it <= 70
type Path = List<(Offset, Offset)> where it.size <= 6
type Skid = Int where -13 <= it <= 13

test "wherever a finger has been, once it rests on an egg it's a touch, though it trembles" (
  path: Path,
  tremor: Bool,
  skid: (Skid, Skid),
  is_hard: Bool,
) {
  (nest, center) = if is_hard { (2, hard_egg) } else { (1, soft_egg) }
  var table = Table(), at = center
  table.kitchen.take_hold(nest, twirl)
  table.run(40)
  table.press(at)
  for (x, y) in path {
    at = center + Point { x: F64(x), y: F64(y) }
    table.slide(at)
    table.run(1)
  }

  for frame in 0..10 {
    table.slide(at + Point { x: if tremor and frame % 2 == 1 { 0.5 } else { 0.0 } })
    table.run(1)
  }

  expect table.spin(nest) == 0
  table.slide(at + Point { x: F64(skid.0), y: F64(skid.1) })
  table.lift()
  table.run(20)
  creep = table.kitchen.pieces[nest].creep() else panic("it wasn't taken for a touch")
  expect (creep == 0) == is_hard
}

type SceneWidth = Int where 200 <= it <= 1000
type Hour = Int where 0 <= it <= 11
type Percent = Int where 0 <= it <= 99
type Frames = Int where 0 <= it <= 10

// A point in a circle, by its direction on a clock's face and how far in it is from the edge.
data InCircle { hour: Hour, inset: Percent }

fn InCircle.offset(self, radius: F64) -> Point {
  Point.toward(tau * F64(@hour) / 12.0, radius * F64(99 - @inset) / 99.0)
}

// Each place that a finger skids to, and how long it stays there.
type Skids = List<(InCircle, Frames)> where it.size <= 4

// README.md's limit on a skid, in the scene's units.
fn Table.skid_limit(self) -> F64 { max(19.0 * @pixel, 20.0) }

test "on any screen, a press that stays within the limit is a touch, wherever it lands" (
  scene_width: SceneWidth,
  landing: InCircle,
  skids: Skids,
  is_hard: Bool,
) {
  (nest, center) = if is_hard { (2, hard_egg) } else { (1, soft_egg) }
  var table = Table { ..Table(), pixel: 760.0 / F64(scene_width) }
  table.kitchen.take_hold(nest, twirl)
  table.run(40)
  at = center + landing.offset(105.9)
  table.press(at)
  table.run(1)
  for (skid, frames) in skids {
    table.slide(at + skid.offset(table.skid_limit() - 0.01))
    table.run(frames)
    expect table.spin(nest) == 0 and table.place(nest) is :board(_)
  }

  table.lift()
  table.run(20)
  creep = table.kitchen.pieces[nest].creep() else panic("it wasn't taken for a touch")
  expect (creep == 0) == is_hard
}

test "on any screen, a press that stays within the limit is a tap, in the basket or the spring" (
  scene_width: SceneWidth,
  skids: Skids,
  is_bathing: Bool,
) {
  place = if is_bathing { Place.spring } else { Place.basket }
  var table = Table { ..Table(), pixel: 760.0 / F64(scene_width) }
  table.kitchen.move(4, place)
  at = layout.pose(place, 4).center
  table.press(at)
  for (skid, frames) in skids {
    table.slide(at + skid.offset(table.skid_limit() - 0.01))
    table.run(frames)
  }

  table.lift()
  expect table.place(4) == if is_bathing { Place.board(:left) } else { Place.spring }
}

test "on any screen, a stroke just past the limit is a flick or a carry" (
  scene_width: SceneWidth,
  hour: Hour,
) {
  var table = Table { ..Table(), pixel: 760.0 / F64(scene_width) }
  stroke = InCircle { hour, inset: 0 }.offset(table.skid_limit() + 0.01)
  for (id, at) in [(1, hard_egg), (2, spare_egg)] {
    table.press(at, id: id)
    table.slide(at + stroke, id: id)
  }

  table.run(1)
  expect table.spin(2) != 0 and table.place(4) == :carried
}

test "a tap stops a hard egg even if it's over before a tick has passed" {
  var table = Table()
  table.kitchen.take_hold(2, twirl)
  table.run(40)
  table.press(layout.spot_center(:right))

  // In slow motion on a fast screen, many frames have no tick in them.
  for _ in 0..each(0, 1) {
    table.hands.hold(edit table.kitchen, table.now, 0)
    table.kitchen.advance(0)
  }

  table.lift()
  table.run(10)
  expect table.spin(2) == 0 and table.kitchen.pieces[2].creep() == 0
}

test "a held egg's creep is still measured if Twirl all is pressed meanwhile" {
  var table = Table()
  table.kitchen.take_hold(1, twirl)
  table.run(40)
  table.press(soft_egg)
  table.run(2)
  stopped_at = copy table.kitchen.pieces[1].egg.shell.angle
  table.kitchen.take_hold(1, twirl)
  table.run(2)
  expect table.spin(1) == 0

  table.lift()
  table.run(40)
  expect table.spin(1) > 0
  expect table.kitchen.pieces[1].creep() == table.kitchen.pieces[1].egg.shell.angle - stopped_at
}

test "an egg that's dropped on the ground or outside the scene goes back" {
  var table = Table()
  table.press(spare_egg)
  table.slide(each(gravel, Point { x: 300.0, y: 700.0 }))
  table.lift()
  expect table.place(4) == :basket
}

test "a tap cooks a raw egg, but takes a cooked one to the board" {
  var table = Table()
  table.kitchen.move(1, :basket)
  for nest in [1, 4] {
    table.press(layout.pose(:basket, nest).center)
    table.lift()
  }

  expect table.place(1) == :board(:middle) and table.place(4) == :spring
}

test "a double click on an egg in the basket doesn't cook its neighbor too" {
  var table = Table()
  for _ in 0..2 {
    table.press(spare_egg + Point { x: 16.0 })
    table.lift()
  }

  expect table.place(4) == :spring and table.place(5) == :basket
}

type OnShell = Int where -25 <= it <= 25

test "a click anywhere on an egg moves it, and a second click moves nothing" (
  nest: Nest,
  is_bathing: Bool,
  offset: (OnShell, OnShell),
) {
  place = if is_bathing { Place.spring } else { Place.basket }
  var table = Table()
  for other in 0..6 { table.kitchen.move(other, place) }

  for _ in 0..2 {
    table.press(layout.pose(place, nest).center + Point { x: F64(offset.0), y: F64(offset.1) })
    table.lift()
    for other in 0..6 { expect (table.place(other) != place) == (other == nest) }
  }
}

test "one finger can touch an egg while the one that flicked it is still on the board" {
  var table = Table()
  table.press(hard_egg + Point { y: -50.0 }, id: 1)
  table.slide(hard_egg + Point { x: -150.0 }, id: 1)
  table.run(20)
  expect table.spin(2) != 0

  table.press(hard_egg, id: 2)
  table.lift(id: 2)
  table.run(10)
  expect table.spin(2) == 0
}

test "a finger lets go of an egg that another egg pushes off the board" {
  var table = Table()
  table.press(soft_egg, id: 1)
  table.press(spare_egg, id: 2)
  table.slide(soft_egg, id: 2)
  table.lift(id: 2)
  table.lift(id: 1)
  expect table.place(4) == :board(:middle) and table.place(1) == :basket
}

test "a finger loses an egg that's cooked at once, and other fingers keep theirs" {
  var table = Table()
  table.press(soft_egg, id: 1)
  table.press(spare_egg, id: 2)
  table.press(hard_egg, id: 3)
  table.cook_to(1, 420)
  table.cook_to(4, 30)
  table.run(8)
  expect table.kitchen.pieces[1].grip is none and table.kitchen.pieces[2].grip is not none

  // That would have been a tap, which puts a raw egg in the spring.
  table.lift(id: 2)
  expect table.place(4) == :basket
}

test "a finger keeps the egg that it's carrying when a time is picked for it" {
  var table = Table()
  table.press(spare_egg)
  table.slide(water)
  table.cook_to(4, 420)
  table.lift()
  expect table.place(4) == :spring and table.kitchen.pieces[4].egg.ticks_cooked == 0
}

type Id = Int where 1 <= it <= 3
type Target = left | middle | right | spare | bather | water | gravel

type Step =
  | press(Id, Target)
  | slide(Id, Target)
  | lift(Id)
  | cancel(Id)
  | key(Target)
  | pick(Nest)
  | run

fn point_of(target: Target) -> Point {
  match target {
    :left => layout.spot_center(:left)
    :middle => soft_egg
    :right => layout.spot_center(:right)
    :spare => spare_egg
    :bather => layout.pose(:spring, 4).center
    :water => water
    :gravel => gravel
  }
}

test "whatever three fingers and a keyboard do, no egg is left in the air" (steps: List<Step>) {
  var table = Table()
  for step in steps {
    match step {
      :press(id, target) => table.press(point_of(target), id: id)
      :slide(id, target) => table.slide(point_of(target), id: id)
      :lift(id) => table.lift(id: id)
      :cancel(id) => table.hands.cancel(edit table.kitchen, id)
      :key(target) => table.kitchen.move(4, layout.place_under(point_of(target)) else :basket)
      :pick(nest) => table.cook_to(nest, table.kitchen.pieces[nest].egg.seconds_cooked() + 15)
      :run => table.run(9)
    }

    for nest in 0..6 {
      expect table.place(nest) != :carried or table.hands.finger_on(nest) is not none
    }
  }

  table.hands.cancel_all(edit table.kitchen)
  table.run(13)
  expect table.kitchen.pieces.all(piece => piece.place != :carried and piece.grip is none)
}

test "only in Breakfast is an egg picked up by a drag off the side or the foot of the scene" {
  mode = each(Mode.cook, :breakfast)
  var table = Table { ..Table(), hands: Hands(mode: mode) }
  table.press(soft_egg)
  table.slide(each(Point { x: 800.0, y: 438.0 }, Point { x: 380.0, y: 700.0 }))
  table.run(8)
  expect table.hands.carried_by(table.kitchen, 1) == if mode == :breakfast { some(1) } else { none }
  table.lift()
  expect table.place(1) == :board(:middle)
}
