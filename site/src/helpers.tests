// Steps and questions that the page tests share.
import json
import test_tabs { BrowserTab, css, open_blank_tab, wait }
import ./lineup { Drawing }
import ./packing
import ./piece { Piece }
import ./pond { Sketch }
import ./saving
import ./sketches { Pairs, dots_at }

// These are spelled out apart from the page's, so that changing one there fails the tests.
pub const drawings_key = "rain-that-draws"
pub const limit_key = "rain-that-draws-limit"

// Painting the water is the slow part of a test, so the tab has few frames and a small window.
pub fn open_small_tab(browser: Str = "tab") -> BrowserTab {
  tab = open_blank_tab(browser)
  tab.resize(900, 700)
  tab.set_frame_rate(5)
  tab
}

pub fn open_page(address: Str = "/", browser: Str = "tab") -> BrowserTab {
  tab = open_small_tab(browser)
  visit(tab, address)
  tab
}

pub fn open_with(sketches: [Sketch]) -> BrowserTab { open_page("/#{packing.pack(sketches)}") }

// Waits for the plan and the next frame.
pub fn settle() { wait(250ms) }

pub fn visit(tab: BrowserTab, address: Str) {
  tab.visit(address)
  settle()
}

pub fn click_and_settle(tab: BrowserTab, target: Str) {
  tab.click(target)
  settle()
}

pub fn reading(tab: BrowserTab) -> Text { tab.texts(css(".reading")).join("") }
pub fn figures(tab: BrowserTab) -> List<Text> { tab.texts(css(".weather dd")) }

// Turns a place on the pond into pixels from the puddle's corner.
pub fn on_screen(tab: BrowserTab, x: Int, y: Int) -> (F64, F64) {
  scale = tab.bounding_box(css(".puddle")).width / 16_000.0
  (F64(x) * scale, F64(y) * scale)
}

pub fn shines(tab: BrowserTab, from: (Int, Int), to: (Int, Int)) -> Bool {
  brightness(tab, from, to) > 120
}

// How brightly the water shines along a straight line. A ridge glitters, so this takes an average
// of the red in it, of which unlit water has little.
pub fn brightness(tab: BrowserTab, from: (Int, Int), to: (Int, Int)) -> Int {
  (left, top) = on_screen(tab, from.0, from.1)
  (right, bottom) = on_screen(tab, to.0, to.1)
  var red = 0
  for i in 1..=10 {
    share = F64(i) / 11.0
    (x, y) = (left + (right - left) * share, top + (bottom - top) * share)

    // A ridge is barely two pixels wide, and a line can fall between them.
    red += max(red_at(tab, x - 0.5, y - 0.5), red_at(tab, x + 0.5, y + 0.5))
  }

  red / 10
}

fn red_at(tab: BrowserTab, x: F64, y: F64) -> Int { tab.color_at(css("canvas"), x, y).r }

pub fn point_to(tab: BrowserTab, place: (Int, Int)) {
  (x, y) = on_screen(tab, place.0, place.1)
  tab.point_at(css(".puddle"), x, y)
}

pub fn draw(tab: BrowserTab, from: (Int, Int), to: (Int, Int)) {
  point_to(tab, from)
  tab.pointer_down()
  point_to(tab, to)
  tab.pointer_up()
}

// The strokes of an SVG path, to the nearest thousand units unless another unit is given.
pub fn strokes_in(tab: BrowserTab, selector: Str, unit: Int = 1000) -> Pairs {
  path = tab.attribute(css("{selector} path"), "d") else ""
  path.replace("h0", "").split('M').list()[1..].map(stroke => {
    stroke.split('L').list().map(point => {
      (x, y) = point.cut(' ')
      (rounded(x, unit), rounded(y else "", unit))
    })
  })
}

fn rounded(number: Str, unit: Int) -> Int {
  ((number.to_int() else panic("that's no number")) + unit / 2) / unit
}

pub fn ink(tab: BrowserTab) -> Pairs { strokes_in(tab, ".ink") }

// The strokes of each preview in the list.
pub fn previews(tab: BrowserTab, unit: Int = 1000) -> List<Pairs> {
  List.filled_by(tab.count(css(".preview")), i => {
    strokes_in(tab, "[aria-label='Show drawing {i + 1}']", unit)
  })
}

// For each preview, how many thousands across each of its strokes starts.
pub fn stroke_starts(tab: BrowserTab) -> List<List<Int>> {
  previews(tab).map(strokes => strokes.map(stroke => stroke[0].0))
}

// How many drops each row of the list says that it gets.
pub fn row_drops(tab: BrowserTab) -> List<Int> {
  tab.texts(css(".share")).map(text => text.cut(' ').0.to_int() else panic("that's no number"))
}

// The numbers of the drawings whose Keep sharp switches are on.
pub fn sharp_rows(tab: BrowserTab) -> List<Int> {
  List
    .filled_by(tab.count(css(".preview")), i => i + 1)
    .filter(it => tab.is_checked("Keep sharp, drawing {it}"))
}

// Whether this is the drawing that's open, or that the rain is nearest to.
pub fn is_current(tab: BrowserTab, number: Int) -> Bool {
  tab.attribute(css(".current .preview"), "aria-label") == "Show drawing {number}"
}

pub fn saved_text(tab: BrowserTab) -> Text {
  tab.stored(:local, drawings_key) else panic("nothing is saved")
}

pub fn rain_and_hold(tab: BrowserTab, picture: Int) {
  click_and_settle(tab, "Make it rain")
  click_and_settle(tab, "Hold picture {picture}")
}

pub fn open_blank_drawing() -> BrowserTab {
  tab = open_page()
  tab.click("Draw your own")
  tab
}

pub fn open_with_three_strokes() -> BrowserTab {
  tab = open_page()
  draw(tab, (2000, 2000), (6000, 2000))
  draw(tab, (2000, 4000), (6000, 4000))
  draw(tab, (5000, 6000), (12_000, 6000))
  tab
}

pub fn sketch_three(tab: BrowserTab) {
  tab.click("Draw your own")
  tab.click("Umbrella")
  tab.click("Add a drawing")
  tab.type("Word", "RAIN")
  tab.click("Add a drawing")
  tab.click("Fish")
}

pub fn exact_ink(tab: BrowserTab) -> Pairs { strokes_in(tab, ".ink", unit: 1) }

pub fn click_times(tab: BrowserTab, target: Str, times: Int) {
  for _ in 0..times { tab.click(target) }
}

pub fn press_all(tab: BrowserTab, keys: Str) {
  for key in keys.words() { tab.press(key) }
}

pub fn is_arranging(tab: BrowserTab) -> Bool { tab.attribute("Arrange", "aria-pressed") == "true" }

pub const unsaved_warning = "Your changes aren't saved. A reload will lose them."

// Saves drawings that are each one dot, as another tab would.
pub fn save_elsewhere(tab: BrowserTab, dots: [Int], is_heard: Bool = true) {
  theirs = dots_at(dots).map(sketch => Drawing { pieces: [Piece.of(sketch)] })
  tab.store(:local, drawings_key, json.encode(saving.to_saved(theirs)), is_heard: is_heard)
}

// Saves drawings as the page did before there were pieces, which is as a link holds them.
pub fn save_before_pieces(tab: BrowserTab, drawings: [Sketch], is_heard: Bool = true) {
  tab.store(:local, drawings_key, "\"{packing.pack(drawings)}\"", is_heard: is_heard)
}

pub fn open_with_dots(dots: [Int]) -> BrowserTab {
  tab = open_small_tab()
  save_elsewhere(tab, dots)
  visit(tab, "/")
  tab
}
