// Sketching on the water.
import random
import test_tabs { BrowserTab, css }
import ./helpers {
  draw, figures, ink, on_screen, open_page, point_to, rain_and_hold, settle, shines, strokes_in,
}

with test_tabs

test "a sketch gives way to rain, whose rings draw it in the same place" {
  tab = open_page()
  draw(tab, (3000, 2000), (12_000, 7000))
  expect ink(tab) == [[(3, 2), (12, 7)]]
  settle()
  expect not tab.is_visible("Pause") and not shines(tab, (3000, 2000), (12_000, 7000))
  rain_and_hold(tab, 1)
  expect tab.count(css(".puddle > *")) == 1 and not tab.is_visible("Hold picture 2")
  expect shines(tab, (3000, 2000), (12_000, 7000)) and not shines(tab, (3000, 7000), (12_000, 2000))
  expect figures(tab)[1] == "100%"
}

test "a single tap is a dot, and gets a drop for each coat" {
  tab = open_page()
  draw(tab, (8000, 5000), (8000, 5000))
  rain_and_hold(tab, 1)
  expect figures(tab) == ["8", "100%", "8.0"]
}

test "two drops can draw only two of three dots, and the figures say so" {
  tab = open_page()
  for x in [1000, 8000, 15_000] { draw(tab, (x, 5000), (x, 5000)) }
  rain_and_hold(tab, 1)
  tab.type("Drops allowed", "2")
  expect figures(tab) == ["2", "66%", "0.7"] and tab.texts(css(".share")) == ["2 drops"]
}

test "the water doesn't shift under the pen when sketching starts" {
  tab = open_page()
  tab.resize(each(340, 900, 1280), 700)
  before = tab.bounding_box(css(".puddle"))
  draw(tab, (2000, 2000), (5000, 2000))
  expect tab.bounding_box(css(".puddle")) == before
}

test "hovering and the right button draw nothing" {
  tab = open_page()
  tab.right_click(css(".puddle"))
  expect tab.is_visible("Pause")
  draw(tab, (2000, 2000), (5000, 2000))
  point_to(tab, (9000, 9000))
  expect ink(tab) == [[(2, 2), (5, 2)]]
}

test "a stroke that runs off the water stops at its edge" {
  tab = open_page()
  draw(tab, (12_000, 5000), (18_000, 5000))
  expect ink(tab) == [[(12, 5), (16, 5)]]
}

test "a second finger is ignored, and an interrupted stroke is kept" {
  tab = open_page()
  (x, y) = on_screen(tab, 4000, 4000)
  tab.finger_down(css(".puddle"), x, y)
  tab.finger_down(css(".puddle"), 2.0 * x, 2.0 * y, finger: 2)
  tab.finger_move(css(".puddle"), 3.0 * x, 2.0 * y, finger: 2)
  tab.finger_up(finger: 2)
  tab.finger_move(css(".puddle"), 2.0 * x, y)
  tab.cancel_touch()
  draw(tab, (1000, 1000), (1000, 3000))
  expect ink(tab).map(stroke => (stroke[0], stroke[stroke.size - 1]))
    == [((4, 4), (8, 4)), ((1, 1), (1, 3))]
}

test "a stroke ends where the pen lifted, however little it had just moved" {
  tab = open_page()
  tab.resize(1280, 800)
  expect tab.bounding_box(css(".puddle")).width == 936.0
  (last, path) = each((313, "M5128 5128h0L5248 5128L5350 5128"), (306, "M5128 5128h0L5231 5128"))
  tab.point_at(css(".puddle"), 300.0, 300.0)
  tab.pointer_down()
  for x in 301..=last { tab.point_at(css(".puddle"), F64(x), 300.0) }
  tab.pointer_up()
  expect tab.attribute(css(".ink path"), "d") == path
}

type Ending = mouse_up | finger_up | touch_canceled | key_pressed

fn draw_through(tab: BrowserTab, pixels: [(F64, F64)], ending: Ending) {
  if ending is :finger_up | :touch_canceled {
    tab.finger_down(css(".puddle"), pixels[0].0, pixels[0].1)
    for (x, y) in pixels[1..] { tab.finger_move(css(".puddle"), x, y) }
    if ending == :finger_up { tab.finger_up() } else { tab.cancel_touch() }
  } else {
    tab.point_at(css(".puddle"), pixels[0].0, pixels[0].1)
    tab.pointer_down()
    for (x, y) in pixels[1..] { tab.point_at(css(".puddle"), x, y) }
    if ending == :key_pressed { tab.press("r") }
    tab.pointer_up()
  }
}

// The nearest place to a pixel, on water that's 936 by 585, as it's written in a path.
fn place_at(pixel: (F64, F64)) -> Text {
  (x, y) = (pixel.0.clamp(0.0, 936.0) / 0.0585, pixel.1.clamp(0.0, 585.0) / 0.0585)
  "{x.to_fixed(0)} {y.to_fixed(0)}"
}

test "any stroke runs from where the pen came down to where it last was, however it ends" {
  set_time_limit(120s)
  tab = open_page()
  tab.resize(1280, 800)
  ending = each(Ending.all)
  var rng = random.new(3)
  for stroke in 0..12 {
    // Half of them start in the middle, and half where they can wander off the water.
    var pixels: List<(F64, F64)> = [(if stroke < 6 { 300.0 } else { 934.0 }, 300.0)]
    for i in 0..stroke % 6 {
      pixels.push((pixels[i].0 + F64(rng.below(17) - 6), pixels[i].1 + F64(rng.below(9) - 4)))
    }

    draw_through(tab, pixels, ending)
    tab.click("Edit drawing 1")
    path = tab.attribute(css(".ink path"), "d") else ""
    places = path.replace("M", "").replace("h0", "").split('L').list().map(place => "{place}")
    expect places[0] == place_at(pixels[0]) and places.last() == place_at(pixels[pixels.size - 1])
    if pixels.size == 1 { expect places.size == 1 }
    tab.click("Clear")
  }
}

test "a press that doesn't move is a dot, even if the page is scrolled under it" {
  tab = open_page()
  tab.resize(390, 600)
  tab.point_at(css(".puddle"), 100.0, 100.0)
  tab.pointer_down()
  before = tab.bounding_box(css(".puddle"))
  tab.scroll_by(css(".puddle"), 0.0, 60.0)
  tab.pointer_up()
  expect tab.bounding_box(css(".puddle")).y < before.y - 50.0
  expect ink(tab).map(stroke => stroke.size) == [1]
}

test "on a phone that's scrolled right down, the water stays put and a stroke is level" {
  tab = open_page()
  tab.resize(390, 600)
  tab.scroll_by(css(".gallery"), 0.0, 2000.0)
  before = tab.bounding_box(css(".puddle"))
  expect before.y < -150.0

  // A step that named the water would first scroll all of it into view.
  (body, x, y) = (css("body"), before.x + 100.0, before.y - tab.bounding_box(css("body")).y + 205.0)
  is_finger = each(true, false)
  if is_finger {
    tab.finger_down(body, x, y)
  } else {
    tab.point_at(body, x, y)
    tab.pointer_down()
  }

  expect tab.is_visible("Make it rain") and tab.bounding_box(css(".puddle")) == before
  if is_finger {
    tab.finger_move(body, x + 50.0, y)
    tab.finger_up()
  } else {
    tab.point_at(body, x + 50.0, y)
    tab.pointer_up()
  }

  expect tab.bounding_box(css(".puddle")) == before
  expect ink(tab).map(stroke => (stroke[0], stroke[stroke.size - 1])) == [((4, 9), (7, 9))]
  expect strokes_in(tab, ".ink", unit: 1).all(stroke => stroke.all(point => point.1 == stroke[0].1))
}
