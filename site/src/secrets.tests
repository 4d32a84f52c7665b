import test_tabs { BrowserTab, css, wait }
import ./orders { Dealer }
import ./player {
  StackedDeck, color_in, open_breakfast, point_at, press_at, press_in_basket, readings, text_of,
}

with test_tabs, Dealer = StackedDeck {}

test "a tap puts any egg on the board, and all six readings can be held against the panel's" {
  set_time_limit(120s)
  tab = open_breakfast()
  for nest in 0..6 {
    press_in_basket(tab, nest)
    tab.pointer_up()
    expect tab.count(css(".name-tag")) == min(nest + 1, 3) and tab.count(css(".clock")) == 0
    tab.click("Test")
    if nest % 3 == 2 { wait(4s) }
  }

  expect readings(tab) == "515° 316° 124° 103° 29° 0°"
  expect text_of(tab, ".guide dt") == "Raw | Underdone | Soft | Jammy | Hard"
  expect text_of(tab, ".guide .span") == "515° | 124° to 415° | 103° | 8° to 61° | 0°"
  expect text_of(tab, ".guide .from")
    == "from 0:00 | from 0:45 | from 5:00 | from 7:00 | from 10:00"
}

test "a breakfast egg's clock adds up its dips, and it can't be eaten or looked into" {
  tab = open_breakfast()
  tab.click("Choose Chiyo")
  for dip in [2s, 1s] {
    tab.click("Into the spring")
    wait(dip)
    expect text_of(tab, ".clock") == if dip == 2s { "+1:00" } else { "+1:30" }
    tab.click("Lift out")
    wait(1s)
  }

  tab.press("x")
  expect text_of(tab, "#doneness") == "Cooked for a secret time +1:30"
  expect text_of(tab, ".name-tag") == "Chiyo"
  expect tab.is_disabled("See inside") and not tab.is_visible("Eat it")
  expect tab.count(css("#cutaway, .layers, .timer, .story")) == 0

  tab.click("Cook and spin")
  expect tab.attribute("See inside", "aria-pressed") == "false" and tab.is_visible("Eat it")
}

// The grid line at the speed of a twirl is white too, but faint.
fn has_shell_line(tab: BrowserTab) -> Bool {
  scale = tab.bounding_box(css("#chart")).width / 460.0
  tab.color_at(css("#chart"), 48.0 * scale, 25.3 * scale).a == 255
}

test "a breakfast egg's chart has only the shell, and the briefest dip empties it" {
  tab = open_breakfast()
  for button in ["Choose Dango", "Onto the board", "Twirl"] { tab.click(button) }
  wait(1s)
  expect has_shell_line(tab)
  for y in 28..118 {
    (red, _, blue) = color_in(tab, "#chart", 460.0, 48.0, F64(y))
    expect red < blue + 100
  }

  if each(true, false) {
    tab.press("d")
  } else {
    press_at(tab, 148.0, 438.0)
    point_at(tab, 250.0, 160.0)
    wait(500ms)
    tab.pointer_up()
  }

  tab.click("Lift out")
  wait(250ms)
  expect not has_shell_line(tab)
}
