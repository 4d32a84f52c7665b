// Reads the chart's pixels back, while it covers its usual six seconds. The geometry is written out
// here, and not taken from draw/chart.stet, so that a slip there can't hide in both.
import test_tabs { BrowserTab, TestColor, css, wait }

// These are in the chart's own units.
const width = 460.0
const left = 22.0
const right = 452.0
const top = 4.0
const bottom = 120.0

// The time at the right edge, and the turns a second at the top.
const longest_seconds = 6.0
const fastest = 6.0

// A twirl holds the shell at this speed for its first half second.
const twirl_speed = 4.0
const early_in_twirl = 0.3

fn x_at(seconds: F64) -> F64 { left + (right - left) * seconds / longest_seconds }

fn y_at(speed: F64) -> F64 { bottom - (bottom - top) * (speed / fastest).sqrt() }

fn zoom_of(tab: BrowserTab) -> F64 { tab.bounding_box(css("#chart")).width / width }

// `zoom` is how many CSS pixels a unit covers.
fn pixel(tab: BrowserTab, zoom: F64, x: F64, y: F64) -> TestColor {
  tab.color_at(css("#chart"), x * zoom, y * zoom)
}

pub fn chart_color(tab: BrowserTab, seconds: F64, speed: F64) -> TestColor {
  pixel(tab, zoom_of(tab), x_at(seconds), y_at(speed))
}

// The colors at one time, from the top of the chart down to its axis.
fn column(tab: BrowserTab, seconds: F64) -> List<TestColor> {
  zoom = zoom_of(tab)
  var colors = List<TestColor>(), y = top
  while y <= bottom + 1.0 {
    colors.push(pixel(tab, zoom, x_at(seconds), y))
    y += 1.0
  }

  colors
}

// The grid's lines are white too, but faint.
pub fn is_shell(color: TestColor) -> Bool { color == TestColor { r: 255, g: 255, b: 255, a: 255 } }

pub fn is_yolk(color: TestColor) -> Bool { color.r >= color.b + 100 }

pub fn is_blank(color: TestColor) -> Bool { color == TestColor {} }

pub fn charts_shell_at(tab: BrowserTab, seconds: F64) -> Bool {
  column(tab, seconds).any(color => color.a == 255 and color.b == 255)
}

pub fn count_yolk_lines(tab: BrowserTab, seconds: F64) -> Int {
  colors = column(tab, seconds)
  var count = 0
  for i in 1..colors.size {
    if is_yolk(colors[i]) and not is_yolk(colors[i - 1]) { count += 1 }
  }

  count
}

// The words are gray, and stand left of the middle, where the chart has no label of its own.
pub fn asks_for_twirl(tab: BrowserTab) -> Bool {
  zoom = zoom_of(tab)
  for x in 140..160 {
    if pixel(tab, zoom, F64(x), 48.0).r is 0x95..=0x9f { return true }
  }

  false
}

// A chart either shows a twirl or asks for one, and never both. This looks early in the twirl, so
// it also suits a chart that has run a few seconds over, and been squeezed to fit.
pub fn has_chart(tab: BrowserTab) -> Bool {
  has_twirl = chart_color(tab, early_in_twirl, twirl_speed).a == 255
  expect has_twirl != asks_for_twirl(tab)
  has_twirl
}

// Chooses each egg in turn, and says whether it has a chart.
pub fn have_charts(tab: BrowserTab, names: [Str]) -> List<Bool> {
  var found = List<Bool>()
  for name in names {
    tab.click("Choose {name}")
    wait(250ms)
    found.push(has_chart(tab))
  }

  found
}
