// Sketching on the water.
import test_tabs { css }
import ./helpers {
  draw, figures, ink, on_screen, open_page, point_to, rain_and_hold, settle, shines,
}

with test_tabs

test "a sketch gives way to rain, whose rings draw it in the same place" {
  tab = open_page()
  draw(tab, (3000, 2000), (12_000, 7000))
  expect ink(tab) == [[(3, 2), (12, 7)]]
  settle()
  expect not tab.is_visible("Pause") and not shines(tab, (3000, 2000), (12_000, 7000))
  rain_and_hold(tab, 1)
  expect tab.count(css(".puddle > *")) == 1 and not tab.is_visible("Hold picture 2")
  expect shines(tab, (3000, 2000), (12_000, 7000)) and not shines(tab, (3000, 7000), (12_000, 2000))
  expect figures(tab)[1] == "100%"
}

test "a single tap is a dot, and gets a drop for each coat" {
  tab = open_page()
  draw(tab, (8000, 5000), (8000, 5000))
  rain_and_hold(tab, 1)
  expect figures(tab) == ["8", "100%", "8.0"]
}

test "two drops can draw only two of three dots, and the figures say so" {
  tab = open_page()
  for x in [1000, 8000, 15_000] { draw(tab, (x, 5000), (x, 5000)) }
  rain_and_hold(tab, 1)
  tab.type("Drops allowed", "2")
  expect figures(tab) == ["2", "66%", "0.7"] and tab.texts(css(".share")) == ["2 drops"]
}

test "strokes and clearing can be undone and redone, and a blank can't be rained" {
  tab = open_page()
  draw(tab, (2000, 2000), (5000, 2000))
  draw(tab, (2000, 6000), (5000, 8000))
  tab.click("Clear")
  expect ink(tab).is_empty() and tab.is_disabled("Make it rain")
  tab.click("Undo")
  tab.click("Undo")
  expect ink(tab) == [[(2, 2), (5, 2)]]
  tab.click("Redo")
  expect ink(tab) == [[(2, 2), (5, 2)], [(2, 6), (5, 8)]]
}

test "the water doesn't shift under the pen when sketching starts" {
  tab = open_page()
  tab.resize(each(340, 900, 1280), 700)
  before = tab.bounding_box(css(".puddle"))
  draw(tab, (2000, 2000), (5000, 2000))
  expect tab.bounding_box(css(".puddle")) == before
}

test "hovering and the right button draw nothing" {
  tab = open_page()
  tab.right_click(css(".puddle"))
  expect tab.is_visible("Pause")
  draw(tab, (2000, 2000), (5000, 2000))
  point_to(tab, (9000, 9000))
  expect ink(tab) == [[(2, 2), (5, 2)]]
}

test "a stroke that runs off the water stops at its edge" {
  tab = open_page()
  draw(tab, (12_000, 5000), (18_000, 5000))
  expect ink(tab) == [[(12, 5), (16, 5)]]
}

test "a second finger is ignored, and an interrupted stroke is kept" {
  tab = open_page()
  (x, y) = on_screen(tab, 4000, 4000)
  tab.finger_down(css(".puddle"), x, y)
  tab.finger_down(css(".puddle"), 2.0 * x, 2.0 * y, finger: 2)
  tab.finger_move(css(".puddle"), 3.0 * x, 2.0 * y, finger: 2)
  tab.finger_up(finger: 2)
  tab.finger_move(css(".puddle"), 2.0 * x, y)
  tab.cancel_touch()
  draw(tab, (1000, 1000), (1000, 3000))
  expect ink(tab).map(stroke => (stroke[0], stroke[stroke.size - 1]))
    == [((4, 4), (8, 4)), ((1, 1), (1, 3))]
}

test "a stroke ends where the pen lifted, however little it had just moved" {
  tab = open_page()
  tab.resize(1280, 800)
  expect tab.bounding_box(css(".puddle")).width == 936.0
  (last, path) = each((313, "M5128 5128h0L5248 5128L5350 5128"), (306, "M5128 5128h0L5231 5128"))
  tab.point_at(css(".puddle"), 300.0, 300.0)
  tab.pointer_down()
  for x in 301..=last { tab.point_at(css(".puddle"), F64(x), 300.0) }
  tab.pointer_up()
  expect tab.attribute(css(".ink path"), "d") == path
}
