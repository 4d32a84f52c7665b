import test_tabs { wait }
import ./player {
  click_each, color_in, open_page, point_at, press_at, runny_white, runny_yolk, scene_color,
  set_white, set_yolk, speeds, text_of, towel_blue,
}

with test_tabs

test "the eggs are drawn upright, and turn when they're twirled" {
  tab = open_page()
  for x in [148.0, 380.0, 612.0] { expect scene_color(tab, x, 383.0) == towel_blue }

  // At four turns a second, they're upside down after one frame.
  tab.click("Twirl all")
  wait(125ms)
  for x in [148.0, 380.0, 612.0] { expect scene_color(tab, x, 493.0) == towel_blue }
}

test "the spring is drawn as water, and the board as wood" {
  tab = open_page()
  (water_red, _, water_blue) = color_in(tab, "#backdrop", 760.0, 256.0, 158.0)
  (wood_red, _, wood_blue) = color_in(tab, "#backdrop", 760.0, 264.0, 540.0)
  expect water_blue > water_red + 50 and wood_red > wood_blue + 50
}

test "See inside cuts all of the eggs open where they lie" {
  tab = open_page()
  tab.click("See inside")
  wait(125ms)
  spots = [148.0, 380.0, 612.0]
  expect spots.map(x => scene_color(tab, x, 438.0)) == [runny_yolk, runny_yolk, set_yolk]
  expect spots.map(x => scene_color(tab, x, 438.0 - 65.0)) == [runny_white, set_white, set_white]

  tab.click("See inside")
  wait(125ms)
  expect scene_color(tab, 148.0, 383.0) == towel_blue
}

test "See inside also shows an egg's layers in the basket, in the spring and in the air" {
  tab = open_page()
  tab.click("See inside")
  tab.click("Choose Sora")
  tab.click("Into the spring")
  press_at(tab, 626.0, 130.0)
  point_at(tab, 500.0, 290.0)
  wait(1s)
  expect scene_color(tab, 568.0, 130.0) == runny_yolk
  expect scene_color(tab, 500.0, 290.0) == runny_yolk

  // The water and the steam tint the hard egg's pale yellow a little.
  (red, green, blue) = scene_color(tab, 370.0, 200.0)
  expect red > 220 and green > 210 and 130 < blue < 175
}

test "slow motion runs everything at a quarter of the speed" {
  tab = open_page()
  tab.click("Slow motion")
  tab.click("Into the spring")
  tab.click("Choose Sora")
  tab.click("Twirl")
  wait(6s)
  expect speeds(tab)[0] == 2.96 and text_of(tab, ".clock") == "6:45"
}

test "the page plays on with the sound on, through a change of games" {
  tab = open_page()
  tab.click("Sound")
  expect tab.attribute("Sound", "aria-pressed") == "true"
  click_each(tab, ["Into the spring", "Twirl all", "Mystery eggs", "Cook and spin"], pause: 1s)

  expect text_of(tab, ".clock") == "7:30"
}

test "the page survives a player who does things at random" {
  set_time_limit(120s)
  tab = open_page(frames_a_second: 4)
  tab.run_random_steps(60)
}
