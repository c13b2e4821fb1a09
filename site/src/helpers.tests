// Steps and questions that the page tests share.
import test_tabs { BrowserTab, css, open_blank_tab, wait }
import ./packing
import ./pond { Sketch }

// Painting the water is the slow part of a test, so the tab has few frames and a small window.
pub fn open_page(address: Str = "/", browser: Str = "tab") -> BrowserTab {
  tab = open_blank_tab(browser)
  tab.resize(900, 700)
  tab.set_frame_rate(5)
  tab.visit(address)
  settle()
  tab
}

pub fn open_with(sketches: [Sketch]) -> BrowserTab { open_page("/#{packing.pack(sketches)}") }

// Waits for the plan and the next frame.
pub fn settle() { wait(250ms) }

pub fn reading(tab: BrowserTab) -> Text { tab.texts(css(".reading")).join("") }
pub fn figures(tab: BrowserTab) -> List<Text> { tab.texts(css(".weather dd")) }

// Turns a place on the pond into pixels from the puddle's corner.
pub fn on_screen(tab: BrowserTab, x: Int, y: Int) -> (F64, F64) {
  scale = tab.bounding_box(css(".puddle")).width / 16_000.0
  (F64(x) * scale, F64(y) * scale)
}

pub fn shines(tab: BrowserTab, from: (Int, Int), to: (Int, Int)) -> Bool {
  brightness(tab, from, to) > 120
}

// How brightly the water shines along a straight line. A ridge glitters, so this takes an average
// of the red in it, of which unlit water has little.
pub fn brightness(tab: BrowserTab, from: (Int, Int), to: (Int, Int)) -> Int {
  (left, top) = on_screen(tab, from.0, from.1)
  (right, bottom) = on_screen(tab, to.0, to.1)
  var red = 0
  for i in 1..=10 {
    share = F64(i) / 11.0
    (x, y) = (left + (right - left) * share, top + (bottom - top) * share)

    // A ridge is barely two pixels wide, and a line can fall between them.
    red += max(red_at(tab, x - 0.5, y - 0.5), red_at(tab, x + 0.5, y + 0.5))
  }

  red / 10
}

fn red_at(tab: BrowserTab, x: F64, y: F64) -> Int { tab.color_at(css("canvas"), x, y).r }

pub fn point_to(tab: BrowserTab, place: (Int, Int)) {
  (x, y) = on_screen(tab, place.0, place.1)
  tab.point_at(css(".puddle"), x, y)
}

pub fn draw(tab: BrowserTab, from: (Int, Int), to: (Int, Int)) {
  point_to(tab, from)
  tab.pointer_down()
  point_to(tab, to)
  tab.pointer_up()
}

// The strokes of an SVG path, to the nearest thousand units unless another unit is given.
pub fn strokes_in(tab: BrowserTab, selector: Str, unit: Int = 1000) -> List<List<(Int, Int)>> {
  path = tab.attribute(css("{selector} path"), "d") else ""
  path.replace("h0", "").split('M').list()[1..].map(stroke => {
    stroke.split('L').list().map(point => {
      (x, y) = point.cut(' ')
      (rounded(x, unit), rounded(y else "", unit))
    })
  })
}

fn rounded(number: Str, unit: Int) -> Int {
  ((number.to_int() else panic("that's no number")) + unit / 2) / unit
}

pub fn ink(tab: BrowserTab) -> List<List<(Int, Int)>> { strokes_in(tab, ".ink") }

pub fn rain_and_hold(tab: BrowserTab, picture: Int) {
  tab.click("Make it rain")
  settle()
  tab.click("Hold picture {picture}")
  settle()
}

pub fn open_blank_drawing() -> BrowserTab {
  tab = open_page()
  tab.click("Draw your own")
  tab
}

pub fn sketch_three(tab: BrowserTab) {
  tab.click("Draw your own")
  tab.click("Umbrella")
  tab.click("Add a drawing")
  tab.type("Word", "RAIN")
  tab.click("Add a drawing")
  tab.click("Fish")
}

pub fn exact_ink(tab: BrowserTab) -> List<List<(Int, Int)>> { strokes_in(tab, ".ink", unit: 1) }

pub data Span { left: Int, right: Int, top: Int, bottom: Int }

pub fn span_of(strokes: [List<(Int, Int)>]) -> Span {
  points = strokes.flat_map(stroke => stroke)
  (xs, ys) = (points.map(point => point.0).sorted(), points.map(point => point.1).sorted())
  Span { left: xs[0], right: xs[xs.size - 1], top: ys[0], bottom: ys[ys.size - 1] }
}

// Places and sizes have to be right to within 20 units.
pub fn is_about(found: Int, expected: Int) -> Bool { (found - expected).abs() <= 20 }

pub fn Span.is_across(self, left: Int, right: Int) -> Bool {
  is_about(@left, left) and is_about(@right, right)
}

pub fn Span.is_down(self, top: Int, bottom: Int) -> Bool {
  is_about(@top, top) and is_about(@bottom, bottom)
}

pub fn Span.is_tall(self, height: Int) -> Bool { is_about(@bottom - @top, height) }

pub fn click_times(tab: BrowserTab, target: Str, times: Int) {
  for _ in 0..times { tab.click(target) }
}

pub fn is_arranging(tab: BrowserTab) -> Bool { tab.attribute("Arrange", "aria-pressed") == "true" }

pub const unsaved_warning = "Your changes aren't saved. A reload will lose them."
