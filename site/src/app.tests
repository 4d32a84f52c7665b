import test_tabs { BrowserTab, css, open_tab, wait }

with test_tabs

// The color of the scene at a point in the drawing's own units.
fn scene_color(tab: BrowserTab, x: F64, y: F64) -> (Int, Int, Int) {
  scale = tab.bounding_box(css("#scene")).width / 760.0
  color = tab.color_at(css("#scene"), x * scale, y * scale)
  (color.r, color.g, color.b)
}

const towel_blue = (0x35, 0x55, 0x8f)

test "the eggs are drawn upright, and turn when they're twirled" {
  tab = open_tab("/")
  tab.set_frame_rate(8)
  wait(1s)
  for x in [148.0, 380.0, 612.0] { expect scene_color(tab, x, 383.0) == towel_blue }

  // At four turns a second, they're upside down after one of these frames.
  tab.click("Twirl all")
  wait(125ms)
  for x in [148.0, 380.0, 612.0] { expect scene_color(tab, x, 493.0) == towel_blue }
}

test "the spring is drawn as water, and the board as wood" {
  tab = open_tab("/")
  scale = tab.bounding_box(css("#backdrop")).width / 760.0
  water = tab.color_at(css("#backdrop"), 256.0 * scale, 158.0 * scale)
  wood = tab.color_at(css("#backdrop"), 264.0 * scale, 540.0 * scale)
  expect water.b > water.r + 50 and wood.r > wood.b + 50
}
