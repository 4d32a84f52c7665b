import math { tau }
import test_tabs { css, wait }
import ./egg { Egg }
import ./plain_egg { PlainEgg }
import ./player {
  enter_each, finger_at, is_on_red_line, open_page, point_at, press_at, scene_color, slide_finger,
  speeds, tap_and_skid, text_of,
}
import ./wheel { turn_a_second, turns }

with test_tabs

test "a flick across the top of an egg spins it clockwise, and one back spins it the other way" {
  tab = open_page()
  for direction in [1.0, -1.0] {
    press_at(tab, 612.0 - 60.0 * direction, 390.0)
    point_at(tab, 612.0 + 60.0 * direction, 390.0)
    tab.pointer_up()
    wait(250ms)

    // That's 120 units at a distance of 77, in a tenth of a second.
    expect text_of(tab, "h2") == "Sora" and speeds(tab)[0].is_near(2.48 * direction, 0.05)
  }
}

fn expect_skid_stops_sora(width: Int, height: Int, pixels: F64) {
  tab = open_page()
  tab.resize(width, height)
  tab.click("Twirl all")
  wait(1500ms)
  tap_and_skid(tab, Point { x: 612.0, y: 438.0 }, Point { x: pixels })
  wait(500ms)
  expect speeds(tab)[0] == 0.0 and tab.texts(css(".name-tag"))[2] == "Sora hard stayed still"
}

test "a tap that skids stops a hard egg for good, on a phone as on a desk" {
  (width, height, pixels) = each((390, 800, 15.0), (320, 640, 15.0), (1280, 800, 18.0))
  expect_skid_stops_sora(width, height, pixels)
}

test "a tap that skids 17 or 18 pixels stops a hard egg on a phone held sideways too" {
  (width, height, pixels) = each((844, 390, 18.1), (667, 375, 17.1))
  expect_skid_stops_sora(width, height, pixels)
}

test "a short flick on a phone still spins an egg" {
  tab = open_page(frames_a_second: 20)
  tab.resize(390, 800)

  // The top of Sora is 301 pixels across the scene, and 192 down.
  tab.finger_down(css("#scene"), 281.0, 192.0)
  for x in [301.0, 321.0] {
    wait(25ms)
    tab.finger_move(css("#scene"), x, 192.0)
  }

  tab.finger_up()
  wait(500ms)
  expect text_of(tab, "h2") == "Sora" and speeds(tab)[0] > 2.0
}

test "an egg can be dragged into the spring, and out to a spot on the board" {
  tab = open_page()
  press_at(tab, 626.0, 130.0)
  point_at(tab, 250.0, 160.0)
  tab.pointer_up()
  wait(11s)

  // It stops cooking as soon as it's out of the water.
  press_at(tab, 266.0, 106.0)
  point_at(tab, 600.0, 450.0)
  wait(5s)
  tab.pointer_up()
  expect text_of(tab, "#doneness") == "Soft · cooked for 5:30"
  expect text_of(tab, ".name-tag") == "Momo raw | Kuri soft | Hana soft"
}

test "a click lowers an egg, and another lifts it out" {
  tab = open_page()
  press_at(tab, 568.0, 130.0)
  tab.pointer_up()
  wait(2s)
  press_at(tab, 162.0, 106.0)
  tab.pointer_up()
  expect text_of(tab, ".name-tag") == "Kuri soft | Sora hard | Yuzu underdone"
}

test "an egg goes back if the touch that's carrying it is interrupted" {
  tab = open_page()
  finger_at(tab, 626.0, 130.0)
  slide_finger(tab, 250.0, 160.0)
  tab.cancel_touch()
  wait(2s)
  expect text_of(tab, "#doneness") == "Raw · cooked for 0:00" and tab.is_visible("Onto the board")
}

test "an egg that's been dragged out of the spring doesn't fall back in and overcook" {
  tab = open_page()
  tab.click("Into the spring")
  wait(1s)
  finger_at(tab, 266.0, 200.0)
  slide_finger(tab, 505.0, 30.0)
  if each(true, false) { tab.finger_up() } else { tab.cancel_touch() }
  wait(2s)
  expect text_of(tab, "#doneness") == "Soft · cooked for 6:30" and tab.is_visible("Onto the board")
}

test "two fingers hold two eggs, while the third spins on" {
  tab = open_page()
  tab.click("Twirl all")
  wait(1500ms)
  finger_at(tab, 148.0, 438.0, finger: 1)
  finger_at(tab, 612.0, 438.0, finger: 2)
  wait(250ms)
  expect text_of(tab, ".name-tag") == "Momo raw | Kuri soft | Sora hard"
  tab.finger_up(finger: 1)
  tab.finger_up(finger: 2)
  wait(1s)
  tags = tab.texts(css(".name-tag"))
  expect tags[0].starts_with("Momo raw crept ")
  expect tags[1..] == ["Kuri soft", "Sora hard stayed still"]
}

test "a finger that rests on a soft egg holds it quite still, for as long as it's there" {
  tab = open_page()
  tab.click("Twirl all")
  wait(1500ms)
  finger_at(tab, 380.0, 438.0)
  for _ in 0..4 {
    wait(125ms)
    expect speeds(tab)[0] == 0.0 and speeds(tab)[10] > 1.0
  }

  tab.finger_up()
  wait(500ms)

  var model = PlainEgg.cooked_for(360)
  model.drive(4.0, 120)
  model.coast(240)
  model.drive(0.0, 120)
  model.coast(120)
  expect speeds(tab)[0] > 0.0 and speeds(tab)[0].is_near(model.shell().speed, 0.005)
}

test "eating one egg doesn't make a finger let go of another" {
  tab = open_page()
  tab.click("Twirl all")
  wait(1500ms)
  finger_at(tab, 380.0, 438.0)
  enter_each(tab, ["Choose Sora", "Eat it", "Choose Kuri"])
  wait(500ms)
  expect speeds(tab)[0] == 0.0 and speeds(tab)[10] > 1.0
}

test "the tag and the red line show how far a stopped egg has crept" {
  tab = open_page()
  tab.click("Twirl all")
  wait(1500ms)
  tab.click("Touch all")
  wait(15s)

  var model = Egg.cooked_for(360)
  for _ in 0..120 { model.drive(4 * turn_a_second) }
  for _ in 0..240 { model.coast() }
  start = turns(model.shell.angle)
  for _ in 0..30 { model.drive(0) }
  for _ in 0..15 * 240 { model.coast() }
  creep = turns(model.shell.angle) - start
  expect 0.5 < creep < 0.9
  expect tab.texts(css(".creep"))[1] == "crept {(creep * 360.0).to_fixed(0)}°"

  // The line is there just before the end, and not just after it.
  expect is_on_red_line(tab, start + creep - 0.04, 95.0)
  expect not is_on_red_line(tab, start + creep + 0.04, 95.0)
}

test "a bathing egg has a lit dash for each layer that has set" {
  tab = open_page()
  tab.click("Choose Hana")
  tab.click("Into the spring")
  wait(5s)
  dashes = List.filled_by(10, i => {
    point = Point { x: 266.0, y: 103.0 } + Point.toward(tau * (0.6625 + 0.075 * F64(i)), 42.7)
    scene_color(tab, point.x, point.y)
  })

  // The steam tints them a little.
  is_lit = dashes.map(((red, green, _)) => red > 240 and green > 240)
  expect is_lit == List.filled(3, true) + List.filled(7, false)
}

test "an egg isn't left in the air by a change of games, or of windows" {
  tab = open_page()
  finger_at(tab, 626.0, 130.0)
  slide_finger(tab, 250.0, 160.0)
  expect text_of(tab, ".story").starts_with("Let it go")
  if each(true, false) {
    enter_each(tab, ["Mystery eggs", "Cook and spin"])
  } else {
    tab.hide()
    tab.show()
  }

  expect text_of(tab, ".story").starts_with("It's waiting in the basket.")
}
