import test_tabs { wait }
import ./player { color_in, open_page, scene_color, towel_blue }

with test_tabs

test "the eggs are drawn upright, and turn when they're twirled" {
  tab = open_page()
  for x in [148.0, 380.0, 612.0] { expect scene_color(tab, x, 383.0) == towel_blue }

  // At four turns a second, they're upside down after one frame.
  tab.click("Twirl all")
  wait(125ms)
  for x in [148.0, 380.0, 612.0] { expect scene_color(tab, x, 493.0) == towel_blue }
}

test "the spring is drawn as water, and the board as wood" {
  tab = open_page()
  (water_red, _, water_blue) = color_in(tab, "#backdrop", 760.0, 256.0, 158.0)
  (wood_red, _, wood_blue) = color_in(tab, "#backdrop", 760.0, 264.0, 540.0)
  expect water_blue > water_red + 50 and wood_red > wood_blue + 50
}
