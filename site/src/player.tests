// What the page's tests share.
import math { tau }
import test_tabs { BrowserTab, css, open_blank_tab, wait }
import ./deal { DishCount }
import ./dish { Dish }
import ./layout
import ./orders { Dealer, Dealt, Shuffler }
import ./point { Point }
import ./samples { sample_dishes, sample_times }

// Eight frames a second is quick to test, and makes each frame just 30 ticks, the length of a
// touch.
pub fn open_page(frames_a_second: Int = 8, has_touch: Bool = false) -> BrowserTab {
  tab = open_blank_tab()
  if has_touch { tab.add_touch_screen() }
  tab.visit("/")
  tab.set_frame_rate(frames_a_second)
  wait(1s)
  tab
}

// No frame passes between the clicks, unless there's a `pause` after each.
pub fn click_each(tab: BrowserTab, buttons: [Str], pause: Duration = 0s) {
  for button in buttons {
    tab.click(button)
    if pause > 0s { wait(pause) }
  }
}

// Chooses each egg in turn, and clicks one of its buttons.
pub fn click_for_eggs(tab: BrowserTab, names: [Str], button: Str) {
  for name in names { click_each(tab, ["Choose {name}", button]) }
}

// Works each button from the keyboard, which leaves any finger where it is.
pub fn enter_each(tab: BrowserTab, buttons: [Str]) {
  for button in buttons { tab.press_in(button, "enter") }
}

pub fn press_each(tab: BrowserTab, keys: [Str]) {
  for key in keys { tab.press(key) }
}

pub type Color = (Int, Int, Int)

pub const runny_white: Color = (0x3f, 0x8f, 0xb0)
pub const set_white: Color = (0xfa, 0xf6, 0xec)
pub const runny_yolk: Color = (0xf2, 0x80, 0x0d)
pub const set_yolk: Color = (0xf7, 0xdc, 0x82)
pub const towel_blue: Color = (0x35, 0x55, 0x8f)
const creep_red: Color = (0xc8, 0x37, 0x2d)

// The color at a point in a drawing's own units, of which the canvas is `width` across.
pub fn color_in(tab: BrowserTab, canvas: Str, width: F64, x: F64, y: F64) -> Color {
  scale = tab.bounding_box(css(canvas)).width / width
  color = tab.color_at(css(canvas), x * scale, y * scale)
  (color.r, color.g, color.b)
}

pub fn scene_color(tab: BrowserTab, x: F64, y: F64) -> Color {
  color_in(tab, "#scene", 760.0, x, y)
}

// Whether the line that shows an egg's creep passes through a point of the scene. The angle is in
// turns, and is measured round the middle egg.
pub fn is_on_red_line(tab: BrowserTab, turns: F64, radius: F64) -> Bool {
  point = Point { x: 380.0, y: 438.0 } + Point.toward(tau * turns, radius)
  scene_color(tab, point.x, point.y) == creep_red
}

// The middle of each layer, from the center outward, as a share of the shell's half width.
pub const middles = [0.16, 0.375, 0.475, 0.56, 0.63, 0.69, 0.75, 0.81, 0.87, 0.93]

pub fn cutaway_color(tab: BrowserTab, angle: F64, share: F64) -> Color {
  point = Point { x: 150.0, y: 150.0 } + Point.toward(angle, 106.0 * share)
  color_in(tab, "#cutaway", 300.0, point.x, point.y)
}

pub fn text_of(tab: BrowserTab, selector: Str) -> Text { tab.texts(css(selector)).join(" | ") }

pub fn readings(tab: BrowserTab) -> Text { tab.texts(css(".reading")).join(" ") }

// The speeds in the list of layers, from the shell inward.
pub fn speeds(tab: BrowserTab) -> List<F64> {
  tab.texts(css(".speed")).map(text => text.replace("−", "-").to_float() else panic("not a speed"))
}

fn scene_scale(tab: BrowserTab) -> F64 { tab.bounding_box(css("#scene")).width / 760.0 }

pub fn point_at(tab: BrowserTab, x: F64, y: F64) {
  tab.point_at(css("#scene"), x * scene_scale(tab), y * scene_scale(tab))
}

pub fn press_at(tab: BrowserTab, x: F64, y: F64) {
  point_at(tab, x, y)
  tab.pointer_down()
}

pub fn finger_at(tab: BrowserTab, x: F64, y: F64, finger: Int = 1) {
  tab.finger_down(css("#scene"), x * scene_scale(tab), y * scene_scale(tab), finger: finger)
}

pub fn slide_finger(tab: BrowserTab, x: F64, y: F64) {
  tab.finger_move(css("#scene"), x * scene_scale(tab), y * scene_scale(tab))
}

// Taps a point of the scene for a tenth of a second, with a finger that skids some CSS pixels.
pub fn tap_and_skid(tab: BrowserTab, at: Point, skid: Point) {
  start = at * scene_scale(tab)
  tab.finger_down(css("#scene"), start.x, start.y)
  wait(50ms)
  tab.finger_move(css("#scene"), start.x + skid.x, start.y + skid.y)
  wait(50ms)
  tab.finger_up()
}

pub const mystery_letters = ["A", "B", "C"]

pub fn open_mystery() -> BrowserTab {
  tab = open_page(frames_a_second: 4)
  tab.click("Mystery eggs")
  tab
}

// Guesses what each mystery egg is, from left to right.
pub fn guess(tab: BrowserTab, kinds: [Text]) {
  for i, kind in kinds {
    expect tab.is_disabled("Cut them open")
    tab.click("Egg {mystery_letters[i]} is {kind}")
  }
}

// Deals these eggs and dishes for a first breakfast, and leaves any later one to chance.
pub data StackedDeck { seconds: List<Int> = sample_times, dishes: List<Dish> = sample_dishes }

pub StackedDeck is Dealer {
  fn deal(self, dish_count: DishCount) -> Dealt {
    if dish_count > 3 { return Shuffler {}.deal(dish_count) }
    Dealt { seconds: @seconds, dishes: @dishes }
  }
}

pub fn open_breakfast(frames_a_second: Int = 4, has_touch: Bool = false) -> BrowserTab {
  tab = open_page(frames_a_second: frames_a_second, has_touch: has_touch)
  tab.click("Breakfast")
  tab
}

// Serves an egg by the buttons. The dishes are numbered from 1, as on the page.
pub fn serve(tab: BrowserTab, name: Str, dish: Int) {
  tab.click("Choose {name}")
  tab.click(css("#dish-{dish} button"))
}

pub fn outcomes(tab: BrowserTab) -> List<Text> {
  List.filled_by(tab.count(css(".tray li")), i => text_of(tab, "#dish-{i + 1} .outcome"))
}

// Wins the sample breakfast.
pub fn cook_and_win(tab: BrowserTab) {
  click_each(tab, ["Choose Chiyo", "Into the spring"])
  wait(3s)
  expect text_of(tab, ".clock") == "+1:30"
  tab.click("Serve Chiyo to dish 1, toast")
  expect text_of(tab, "#served") == "Just right for the toast. Chiyo was soft, cooked for 6:00."
  expect outcomes(tab) == ["Just right", "", ""]

  serve(tab, "Dango", 2)
  serve(tab, "Ebi", 3)
}

// Loses the sample breakfast. The last egg is underdone, which is the longest word that the tray
// has to fit.
pub fn lose_breakfast(tab: BrowserTab) {
  for name in ["Fuku", "Ebi", "Chiyo", "Beni"] { serve(tab, name, 1) }
  expect text_of(tab, "#standing") == "You lose: too few eggs."
}

pub fn point_at_dish(tab: BrowserTab, dish: Int) { tab.point_at(css("#dish-{dish}"), 25.0, 40.0) }

pub fn press_in_basket(tab: BrowserTab, nest: Size) {
  center = layout.pose(:basket, nest).center
  press_at(tab, center.x, center.y)
}
