// Where things are in the window, on screens of several shapes.
import test_tabs { BoundingBox, BrowserTab, css, wait }
import ./player { finger_at, open_page, slide_finger, speeds, tap_and_skid, text_of }
import ./point { Point }

with test_tabs

fn is_inside(inner: BoundingBox, outer: BoundingBox) -> Bool {
  outer.x <= inner.x
    and inner.x + inner.width <= outer.x + outer.width
    and outer.y <= inner.y
    and inner.y + inner.height <= outer.y + outer.height
}

// The page mustn't have been scrolled, which a click on something out of sight would do.
fn expect_on_first_screen(tab: BrowserTab, selector: Str, width: Int, height: Int) {
  window = BoundingBox { x: 0.0, y: 0.0, width: F64(width), height: F64(height) }
  expect tab.bounding_box(css("html")).y == 0.0 and not tab.overflows_horizontally(css("html"))
  for box in tab.bounding_boxes(css(selector)) { expect is_inside(box, window) }
}

test "on a phone held sideways, an egg is flicked, tapped and cooked without scrolling" {
  set_time_limit(120s)
  (width, height) = each((844, 390), (667, 375))
  tab = open_page()
  tab.resize(width, height)
  expect_on_first_screen(tab, "#scene, .name-tag, #cutaway", width, height)

  finger_at(tab, 320.0, 390.0)
  slide_finger(tab, 440.0, 390.0)
  tab.finger_up()
  wait(250ms)
  expect speeds(tab)[0] > 2.0

  wait(1s)
  tap_and_skid(tab, Point { x: 380.0, y: 438.0 }, Point {})
  wait(500ms)
  expect tab.texts(css(".name-tag"))[1].starts_with("Kuri soft crept")

  finger_at(tab, 380.0, 438.0)
  slide_finger(tab, 250.0, 160.0)
  wait(500ms)
  tab.finger_up()
  wait(1s)
  expect text_of(tab, ".clock") == "6:30"
  expect_on_first_screen(tab, "#scene, .name-tag, .clock, #cutaway", width, height)
}
