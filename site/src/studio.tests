// Keeping drawings from one visit to the next.
import test_tabs { BrowserTab, css }
import ./helpers { draw, ink, open_page, settle, strokes_in }

with test_tabs

test "drawings outlast a reload, even one that's half finished" {
  tab = open_page()
  draw(tab, (2000, 2000), (5000, 2000))
  tab.click("Add a drawing")
  draw(tab, (7000, 7000), (7000, 9000))
  tab.reload()
  settle()
  expect tab.is_visible("2 of 6") and tab.is_visible("Pause")
  tab.click("Edit drawing 2")
  expect ink(tab) == [[(7, 7), (7, 9)]]
}

test "once everything is removed, the sample comes back" {
  tab = open_page()
  draw(tab, (2000, 2000), (5000, 2000))
  tab.click("Remove drawing 1")
  tab.reload()
  expect tab.is_visible("Draw your own")
}

test "two tabs add to the same drawings, and neither can undo the other's work" {
  (first, second) = (open_page(), open_page())
  draw(first, (2000, 2000), (5000, 2000))
  settle()
  draw(second, (7000, 7000), (7000, 9000))
  settle()
  expect first.count(css(".preview")) == 2 and first.is_disabled("Undo")
  expect strokes_in(first, "[aria-label='Show drawing 2']") == [[(7, 7), (7, 9)]]
  expect strokes_in(second, "[aria-label='Show drawing 1']") == [[(2, 2), (5, 2)]]
}

test "sketching goes on when nothing can be saved" {
  tab = open_page()
  tab.set_storage_full(true)
  draw(tab, (2000, 2000), (5000, 2000))
  settle()
  expect ink(tab) == [[(2, 2), (5, 2)]]
}

// For each drawing, where each of its strokes starts.
fn drawings_in(tab: BrowserTab) -> List<List<Int>> {
  List.filled_by(tab.count(css(".preview")), i => {
    strokes_in(tab, "[aria-label='Show drawing {i + 1}']").map(stroke => stroke[0].0)
  })
}

// Saves drawings that are each one dot, as another tab would.
fn save_elsewhere(tab: BrowserTab, dots: [Int], is_heard: Bool = true) {
  theirs: List<Sketch> = dots.map(x => [[Point { x: 1000 * x, y: 5000 }]])
  tab.store(:local, "rain-that-draws", "\"{packing.pack(theirs)}\"", is_heard: is_heard)
}

test "a tab whose save failed doesn't write over what another has saved since" {
  tab = open_page()
  tab.set_storage_full(true)
  draw(tab, (2000, 2000), (5000, 2000))
  tab.set_storage_full(false)
  save_elsewhere(tab, [9])
  draw(tab, (3000, 3000), (5000, 3000))
  expect drawings_in(tab) == [[2, 3]]
  expect tab.is_visible("Your changes couldn't be saved on this device.")
  tab.reload()
  expect drawings_in(tab) == [[9]]
}

test "a tab that missed another's save doesn't write over it" {
  tab = open_page()
  save_elsewhere(tab, [9], is_heard: false)
  draw(tab, (2000, 2000), (5000, 2000))
  tab.reload()
  expect drawings_in(tab) == [[9], [2]]
}
