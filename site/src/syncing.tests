// Keeping drawings from one visit to the next.
import test_tabs
import ./helpers {
  draw, drawings_key, ink, open_page, open_with_dots, save_before_pieces, saved_text, settle,
  stroke_starts,
}
import ./sketches { dots_at }

with test_tabs

test "drawings outlast a reload, even one that's half finished" {
  tab = open_page()
  draw(tab, (2000, 2000), (5000, 2000))
  tab.click("Add a drawing")
  draw(tab, (7000, 7000), (7000, 9000))
  tab.reload()
  settle()
  expect tab.is_visible("2 of 6") and tab.is_visible("Pause")
  tab.click("Edit drawing 2")
  expect ink(tab) == [[(7, 7), (7, 9)]]
}

test "once everything is removed, the sample comes back" {
  tab = open_page()
  draw(tab, (2000, 2000), (5000, 2000))
  tab.click("Remove drawing 1")
  tab.reload()
  expect tab.is_visible("Draw your own")
}

test "sketching goes on when nothing can be saved" {
  tab = open_page()
  tab.set_storage_full(true)
  draw(tab, (2000, 2000), (5000, 2000))
  settle()
  expect ink(tab) == [[(2, 2), (5, 2)]]
}

test "a save that failed doesn't undo or double the changes that follow it" {
  tab = open_with_dots([1])
  tab.click("Edit drawing 1")
  tab.set_storage_full(true)
  draw(tab, (3000, 2000), (3000, 3000))
  draw(tab, (4000, 2000), (4000, 3000))
  tab.set_storage_full(false)
  draw(tab, (5000, 2000), (5000, 3000))
  expect ink(tab).size == 4 and tab.is_enabled("Undo")
  tab.reload()
  expect stroke_starts(tab) == [[1, 3, 4, 5]]
}

test "saved drawings that can't be read are set aside, and not erased" {
  tab = open_with_dots([1, 2])
  if each(true, false) { save_before_pieces(tab, dots_at([1, 2])) }

  // In either form, the packed strokes then claim to be three sketches.
  damaged = saved_text(tab).replace(`"AAI`, `"AAM`).replace(`"AAE`, `"AAM`)
  tab.store(:local, drawings_key, damaged)
  tab.reload()
  draw(tab, (3000, 2000), (3000, 3000))
  expect tab.stored(:local, "{drawings_key}.unread") == damaged
}
