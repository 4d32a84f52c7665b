// Where things are in the window, on screens of several shapes.
import test_tabs { BoundingBox, BrowserTab, css, wait }
import ./orders { Dealer }
import ./player {
  StackedDeck, click_each, click_for_eggs, finger_at, lose_breakfast, open_breakfast, open_page,
  press_each, slide_finger, speeds, tap_and_skid, text_of,
}
import ./point { Point }
import ./samples { desk, desk_and_phones, upright_phone }

with test_tabs, Dealer = StackedDeck {}

// Phones held sideways. The last two have lost some height to the browser's bars.
const sideways = [
  (640, 360), (667, 375), (740, 360), (844, 390), (896, 414), (932, 430), (667, 331), (844, 340),
]

fn is_inside(inner: BoundingBox, outer: BoundingBox) -> Bool {
  outer.x <= inner.x
    and inner.x + inner.width <= outer.x + outer.width
    and outer.y <= inner.y
    and inner.y + inner.height <= outer.y + outer.height
}

// The page mustn't have been scrolled, which a click on something out of sight would do.
fn expect_on_first_screen(tab: BrowserTab, selector: Str, width: Int, height: Int) {
  window = BoundingBox { x: 0.0, y: 0.0, width: F64(width), height: F64(height) }
  expect tab.bounding_box(css("html")).y == 0.0 and not tab.overflows_horizontally(css("html"))
  for box in tab.bounding_boxes(css(selector)) { expect is_inside(box, window) }
}

test "on a phone held sideways, an egg is flicked, tapped and cooked without scrolling" {
  set_time_limit(120s)
  tab = open_page(has_touch: each(false, true))
  for (width, height) in sideways {
    tab.resize(width, height)
    expect_on_first_screen(tab, "#scene, .name-tag, #cutaway", width, height)
  }

  (width, height) = each((844, 390), (667, 375))
  tab.resize(width, height)
  finger_at(tab, 320.0, 390.0)
  slide_finger(tab, 440.0, 390.0)
  tab.finger_up()
  wait(250ms)
  expect speeds(tab)[0] > 2.0

  wait(1s)
  tap_and_skid(tab, Point { x: 380.0, y: 438.0 }, Point {})
  wait(500ms)
  expect tab.texts(css(".name-tag"))[1].starts_with("Kuri soft crept")

  finger_at(tab, 380.0, 438.0)
  slide_finger(tab, 250.0, 160.0)
  wait(500ms)
  tab.finger_up()
  wait(1s)
  expect text_of(tab, ".clock") == "6:30"
  expect_on_first_screen(tab, "#scene, .name-tag, .clock, #cutaway", width, height)
}

const tags = ".name-tag, .creep, .clock"

// Leaves three eggs with long tags on the board, and one in the spring.
fn crowd_the_scene(tab: BrowserTab) {
  names = ["Momo", "Yuzu", "Hana"]
  click_for_eggs(tab, names[..] + ["Tama"], "Into the spring")
  wait(2s)
  click_for_eggs(tab, names, "Lift out")
  expect text_of(tab, ".name-tag") == "Momo underdone | Yuzu underdone | Hana underdone"
}

fn expect_readable_tags(tab: BrowserTab) {
  boxes = tab.bounding_boxes(css(tags))
  for i, box in boxes {
    // That's a line of 11-pixel text.
    expect box.height >= 16.0 and is_inside(box, tab.bounding_box(css("#scene")))
    expect not boxes[..i].any(earlier => earlier.overlaps(box))
  }
}

test "any phone held sideways shows your own eggs or the mystery eggs, with their tags apart" {
  set_time_limit(120s)
  is_cooking = each(true, false)
  tab = open_page(frames_a_second: 4, has_touch: each(false, true))
  if is_cooking { crowd_the_scene(tab) } else { tab.click("Mystery eggs") }
  click_each(tab, ["Twirl all", "Touch all"], pause: 1s)

  expect tab.count(css(".creep")) == 3
  for (width, height) in sideways {
    tab.resize(width, height)
    expect_on_first_screen(tab, "#scene, #cutaway, [role=tab]", width, height)
    expect_readable_tags(tab)
    expect tab.bounding_box(css("#scene")).height >= 0.8 * F64(height)
    if is_cooking { expect tab.bounding_box(css("#cutaway")).width >= 170.0 }
  }
}

test "Cook and spin and Mystery eggs fit an upright phone, with their tags apart" {
  tab = open_page()
  tab.resize(360, 740)
  for game in ["Cook and spin", "Mystery eggs"] {
    tab.click(game)
    tab.click("Twirl all")
    wait(1s)
    tab.click("Touch all")
    wait(1s)
    expect not tab.overflows_horizontally(css("html"))
    boxes = tab.bounding_boxes(css(".name-tag"))
    expect not boxes[0].overlaps(boxes[1]) and not boxes[1].overlaps(boxes[2])
  }
}

test "a desk has the panel beside the scene, and an upright phone has it below" {
  tab = open_page(frames_a_second: 4)
  for (width, scene_width, panel_x) in [(1280, 719.0, 757.0), (390, 374.0, 8.0)] {
    tab.resize(width, 800)
    expect tab.bounding_box(css("#scene")).width.round() == scene_width
    expect tab.bounding_box(css(".panel")).x.round() == panel_x
    if width == 1280 { expect_on_first_screen(tab, "html", width, 800) }
  }
}

test "the scene and six dishes share the first screen, and nothing covers anything" {
  set_time_limit(120s)
  Dealer.dishes = [:rice, :toast, :ramen, :lunch_box, :toast, :lunch_box]
  tab = open_breakfast(has_touch: each(false, true))
  tab.press("2")
  for (width, height) in [desk, upright_phone][..] + sideways {
    tab.resize(width, height)
    expect_on_first_screen(tab, "#scene, [role=tab], .tray li, .tray li > *", width, height)
    dishes = tab.bounding_boxes(css(".tray li"))
    expect dishes.size == 6
    expect not tab.bounding_box(css(".tray")).overlaps(tab.bounding_box(css("#scene")))
    for i, dish in dishes {
      expect dish.width >= 44.0 and not dishes[..i].any(earlier => earlier.overlaps(dish))
      for part in tab.bounding_boxes(css("#dish-{i + 1} :is(b, .wants, canvas, button)")) {
        expect is_inside(part, dish)
      }
    }
  }
}

test "on a desk or a phone, a breakfast egg is tested, read and seen cut open without scrolling" {
  has_touch = each(false, true)
  tab = open_breakfast(has_touch: has_touch)
  if has_touch { tab.tap("Onto the board") } else { tab.click("Onto the board") }
  for (width, height) in desk_and_phones {
    tab.resize(width, height)
    expect tab.is_visible("Test") and tab.count(css(".reading")) == 6
    expect_on_first_screen(tab, "#scene, .tray li, .actions button, .readings li", width, height)
  }

  // One egg is served, and the next takes its place.
  press_each(tab, ["1", "n", "o"])
  expect tab.is_visible("Test") and tab.count(css(".tray footer canvas")) == 1
  for (width, height) in desk_and_phones {
    tab.resize(width, height)
    expect_on_first_screen(tab, ".actions button, .reading, .tray footer > *", width, height)
  }
}

const phones: List<(Int, Int)> = [(320, 640), (360, 740), (390, 800)][..] + sideways + [(560, 320)]

// Each game in turn, and then a breakfast that has been lost.
fn buttons_on_each_phone(has_touch: Bool) -> List<BoundingBox> {
  var found = List<BoundingBox>()
  tab = open_page(frames_a_second: 4, has_touch: has_touch)
  for step in ["Cook and spin", "Mystery eggs", "Breakfast", "lose"] {
    if step == "lose" { lose_breakfast(tab) } else { tab.click(step) }
    for (width, height) in phones {
      tab.resize(width, height)
      expect not tab.overflows_horizontally(css("html"))
      if step == "lose" {
        next = tab.bounding_box("Next breakfast")
        expect next.x + next.width <= F64(width) and not tab.overflows_horizontally(css(".tray"))
      }

      found.append(tab.bounding_boxes(css("button")))
    }
  }

  tab.close()
  found
}

test "no game is wider than a phone, and no button is smaller with touch than with a mouse" {
  set_time_limit(120s)
  with_mouse = buttons_on_each_phone(false)
  with_touch = buttons_on_each_phone(true)
  expect with_touch.size == with_mouse.size and with_touch != with_mouse
  for i, button in with_touch {
    expect button.width >= with_mouse[i].width and button.height >= with_mouse[i].height
  }
}

test "the timer strip says what it does, and its mark's time is on the screen at either end" {
  set_time_limit(120s)
  tab = open_page(frames_a_second: 4, has_touch: each(false, true))
  expect text_of(tab, ".how li").contains("Press the timer strip to cook an egg")
  for (width, height) in desk_and_phones {
    tab.resize(width, height)
    expect text_of(tab, ".hint") == "Press a time to cook"
    hint = tab.bounding_box(css(".hint"))
    expect not hint.overlaps(tab.bounding_box(css(".picker")))
    for key in ["home", "end"] {
      tab.press_in("Cooking time for Kuri", key)
      expect_on_first_screen(tab, ".time-picker, .bubble", width, height)
    }

    tab.press("escape")
  }
}

// Each width where a layout begins or ends, and some in between.
const widths = [320, 360, 390, 479, 480, 520, 768, 899, 900, 1024, 1120, 1280]
const windows: List<(Int, Int)> = widths.map(width => (width, 768)) + sideways + [(560, 320)]

type Cooking = own_egg | secret_egg | leftover_egg

// Leaves a raw egg chosen, and in the spring.
fn start_cooking(cooking: Cooking, has_touch: Bool) -> BrowserTab {
  tab = open_page(frames_a_second: 3, has_touch: has_touch)
  tab.click(if cooking == :own_egg { "Choose Yuzu" } else { "Breakfast" })
  if cooking == :leftover_egg {
    lose_breakfast(tab)
    tab.click("Choose Anko")
  }

  tab.click("Into the spring")
  tab
}

fn controls_in_each_window(tab: BrowserTab) -> List<List<BoundingBox>> {
  var found = List<List<BoundingBox>>()
  for (width, height) in windows {
    tab.resize(width, height)
    found.push(tab.bounding_boxes(css(".timer, .picker button, .dip")))
  }

  found
}

test "in any window, the strip, the eggs' buttons and Lift out keep still as an egg cooks" {
  set_time_limit(120s)
  tab = start_cooking(each(Cooking.all), each(true, false))
  wait(334ms)
  at_first = controls_in_each_window(tab)

  // These bring it to 2:00, 5:30, 8:00 and 10:30, so that it has had every doneness.
  for pause in [3666ms, 7s, 5s, 5s] {
    wait(pause)
    for i, controls in controls_in_each_window(tab) {
      expect (windows[i], controls) == (windows[i], at_first[i])
    }
  }
}
