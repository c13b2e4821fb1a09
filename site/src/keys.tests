import test_tabs
import ./helpers { draw, ink, open_page, point_to, settle }

with test_tabs

test "a shower can be made and paused from the keyboard, and a word's letters aren't shortcuts" {
  tab = open_page()
  tab.press("n")
  tab.press_in("Word", "n")
  tab.press("r")
  tab.press("p")
  expect tab.value("Word") == "nrp"
  tab.press("enter")
  settle()
  expect tab.is_visible("Pause") and tab.is_visible("1 of 6")
  tab.press("p")
  expect tab.is_visible("Play")
}

test "the keys undo and redo" {
  tab = open_page()
  draw(tab, (2000, 2000), (5000, 2000))
  tab.press("ctrl+z")
  expect ink(tab).is_empty()
  tab.press("ctrl+shift+z")
  expect ink(tab) == [[(2, 2), (5, 2)]]
}

test "a key in the middle of a stroke ends the stroke there, in its own drawing" {
  tab = open_page()
  point_to(tab, (2000, 2000))
  tab.pointer_down()
  point_to(tab, (5000, 2000))
  tab.press(each("r", "n"))
  point_to(tab, (5000, 8000))
  tab.pointer_up()
  tab.click("Edit drawing 1")
  expect ink(tab) == [[(2, 2), (5, 2)]] and tab.is_visible("1 of 6")
}
