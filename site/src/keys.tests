// The keyboard shortcuts. Those for Undo and Redo are in undo.tests.
import test_tabs { css }
import ./helpers {
  draw, exact_ink, ink, is_arranging, open_blank_drawing, open_page, open_with_three_strokes,
  point_to, press_all, previews, settle, strokes_in,
}
import ./sketches { span_of }

with test_tabs

test "a shower can be made and paused from the keyboard, and a word's letters aren't shortcuts" {
  tab = open_page()
  tab.press("n")
  tab.press_in("Word", "n")
  tab.press("r")
  tab.press("p")
  expect tab.value("Word") == "nrp"
  tab.press("enter")
  settle()
  expect tab.is_visible("Pause") and tab.is_visible("1 of 6")
  tab.press("p")
  expect tab.is_visible("Play")
}

test "a key in the middle of a stroke ends the stroke there, in its own drawing" {
  tab = open_page()
  point_to(tab, (2000, 2000))
  tab.pointer_down()
  point_to(tab, (5000, 2000))
  tab.press(each("r", "n"))
  point_to(tab, (5000, 8000))
  tab.pointer_up()
  tab.click("Edit drawing 1")
  expect ink(tab) == [[(2, 2), (5, 2)]] and tab.is_visible("1 of 6")
}

test "strokes that are wholly inside a box move and are deleted as one" {
  tab = open_with_three_strokes()
  before = exact_ink(tab)
  tab.click("Arrange")
  draw(tab, (1000, 1000), (8000, 7000))
  press_all(tab, "right right right right right")
  moved = exact_ink(tab)
  expect span_of(moved[..1]).is_across(2500, 6500) and span_of(moved[1..2]).is_across(2500, 6500)
  expect moved[2] == before[2]
  tab.press("delete")
  expect exact_ink(tab) == before[2..]
  tab.click("Undo")
  expect exact_ink(tab) == moved
  tab.click("Undo")
  expect span_of(exact_ink(tab)[..2]).is_across(2400, 6400)
}

test "the keyboard can select any of the pieces, alone or together" {
  set_time_limit(120s)
  tab = open_with_three_strokes()

  // Each stroke is known by its height, in thousands.
  for (keys, heights, said) in [
    ("s", "2", "Piece 1 of 3 is selected."),
    ("s s", "6", "Piece 3 of 3 is selected."),
    ("s shift+s shift+s", "4", "Piece 2 of 3 is selected."),
    ("m", "4 6", "2 pieces are selected."),
    ("shift+m", "4 2", "2 pieces are selected."),
    ("m m", "4 2 6", "3 pieces are selected."),
    ("d shift+s", "6", "Piece 3 of 3 is selected."),
    ("ctrl+a", "2 4 6", "3 pieces are selected."),
  ] {
    press_all(tab, keys)
    expect strokes_in(tab, ".glow").map(stroke => "{stroke[0].1}").join(" ") == heights
    expect tab.has_text(css(".arranging"), said)
  }

  tab.press("escape")
  expect tab.count(css(".glow")) == 0 and is_arranging(tab)
  tab.press("d")
  expect not is_arranging(tab)
  tab.press("a")
  tab.press_in("Next piece", "enter")
  tab.press("backspace")
  expect ink(tab).map(stroke => stroke[0].1) == [4, 6]
}

test "the keys move and resize, and an arrow at the edge is no Undo" {
  tab = open_blank_drawing()
  tab.click("Heart")
  press_all(tab, "left left up down down -")
  expect span_of(exact_ink(tab)).is_across(4942, 10_658)
    and span_of(exact_ink(tab)).is_down(2525, 7925)
  press_all(tab, "+ =")
  before = exact_ink(tab)
  expect span_of(before).is_tall(8438)
  press_all(tab, "= up down ctrl+z")
  expect exact_ink(tab) == before
}

test "keys in the field only edit its text, until the water is pressed" {
  tab = open_blank_drawing()
  tab.type("Word", "li")
  press_all(tab, "left up down escape home delete end - backspace")
  expect tab.value("Word") == "i" and ink(tab) == [[(8, 3), (8, 7)]]
  expect span_of(exact_ink(tab)).is_down(2900, 7100) and tab.count(css(".frame")) == 1
  draw(tab, (7790, 5000), (7790, 5000))
  tab.press("delete")
  expect ink(tab).is_empty()
}

test "the arrows that move a drawing up the list leave its selection where it is" {
  tab = open_with_three_strokes()
  tab.click("Add a drawing")
  tab.click("Heart")
  heart = exact_ink(tab)
  tab.press_in("Move drawing 2", "space")
  press_all(tab, "up left space")
  settle()
  expect exact_ink(tab) == heart and previews(tab)[0].size == 1
}
