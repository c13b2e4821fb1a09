import test_tabs { css, wait }
import ./helpers { draw, ink, open_page, settle, shines, strokes_in }
import ./pond { Point }

with test_tabs

fn link_to_a_line() -> Text {
  "/#{packing.pack([[[Point { x: 4000, y: 2000 }, Point { x: 4000, y: 8000 }]]])}"
}

test "a copied link holds the drawings that are in the shower" {
  tab = open_page()
  draw(tab, (4000, 2000), (4000, 8000))
  expect tab.is_disabled("Copy link")
  tab.click("Make it rain")
  tab.click("Copy link")
  expect (tab.copied() else "").ends_with(link_to_a_line())
}

test "a link's drawing is a surprise until the rain makes it" {
  tab = open_page(link_to_a_line())
  expect tab.count(css(".preview")) == 1

  // This is where a question mark's dot is.
  expect strokes_in(tab, ".preview").last() == some([(8, 7), (8, 7)])
  wait(4600ms)
  expect shines(tab, (4000, 2000), (4000, 8000))
  expect strokes_in(tab, ".preview") == [[(4, 2), (4, 8)]]
}

test "opening a link leaves one's own drawings alone" {
  tab = open_page()
  draw(tab, (9000, 9000), (12_000, 9000))
  tab.visit(link_to_a_line())
  settle()
  tab.click("Back to your drawings")
  tab.reload()
  settle()
  tab.click("Edit drawing 1")
  expect tab.is_visible("1 of 6") and ink(tab) == [[(9, 9), (12, 9)]]
}

test "a damaged link says so, and the sample plays" {
  link = link_to_a_line()
  tab = open_page(link.first_bytes(link.size - 3))
  expect tab.is_visible("That link is damaged. It may have been cut short.")
  expect tab.count(css(".preview")) == 3 and tab.is_visible("Pause")
}
