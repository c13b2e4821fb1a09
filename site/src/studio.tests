// Keeping drawings from one visit to the next.
import test_tabs { css }
import ./helpers { draw, ink, open_page, settle, strokes_in }

with test_tabs

test "drawings outlast a reload, even one that's half finished" {
  tab = open_page()
  draw(tab, (2000, 2000), (5000, 2000))
  tab.click("Add a drawing")
  draw(tab, (7000, 7000), (7000, 9000))
  tab.reload()
  settle()
  expect tab.is_visible("2 of 6") and tab.is_visible("Pause")
  tab.click("Edit drawing 2")
  expect ink(tab) == [[(7, 7), (7, 9)]]
}

test "once everything is removed, the sample comes back" {
  tab = open_page()
  draw(tab, (2000, 2000), (5000, 2000))
  tab.click("Remove drawing 1")
  tab.reload()
  expect tab.is_visible("Draw your own")
}

test "two tabs add to the same drawings, and neither can undo the other's work" {
  (first, second) = (open_page(), open_page())
  draw(first, (2000, 2000), (5000, 2000))
  settle()
  draw(second, (7000, 7000), (7000, 9000))
  settle()
  expect first.count(css(".preview")) == 2 and first.is_disabled("Undo")
  expect strokes_in(first, "[aria-label='Show drawing 2']") == [[(7, 7), (7, 9)]]
  expect strokes_in(second, "[aria-label='Show drawing 1']") == [[(2, 2), (5, 2)]]
}

test "sketching goes on when nothing can be saved" {
  tab = open_page()
  tab.set_storage_full(true)
  draw(tab, (2000, 2000), (5000, 2000))
  settle()
  expect ink(tab) == [[(2, 2), (5, 2)]]
}
