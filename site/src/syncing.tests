// Keeping drawings from one visit to the next.
import random
import test_tabs { BrowserTab, css }
import ./helpers {
  draw, drawings_key, exact_ink, ink, open_page, open_small_tab, point_to, previews, saved_text,
  settle, stroke_starts, unsaved_warning, visit,
}
import ./packing
import ./piece
import ./pond { Sketch }
import ./sketches { Pairs, pairs_of, span_of }

with test_tabs

test "drawings outlast a reload, even one that's half finished" {
  tab = open_page()
  draw(tab, (2000, 2000), (5000, 2000))
  tab.click("Add a drawing")
  draw(tab, (7000, 7000), (7000, 9000))
  tab.reload()
  settle()
  expect tab.is_visible("2 of 6") and tab.is_visible("Pause")
  tab.click("Edit drawing 2")
  expect ink(tab) == [[(7, 7), (7, 9)]]
}

test "once everything is removed, the sample comes back" {
  tab = open_page()
  draw(tab, (2000, 2000), (5000, 2000))
  tab.click("Remove drawing 1")
  tab.reload()
  expect tab.is_visible("Draw your own")
}

test "two tabs add to the same drawings, and neither can undo the other's work" {
  set_time_limit(120s)
  (first, second) = (open_page(), open_page())
  draw(first, (2000, 2000), (5000, 2000))
  settle()
  draw(second, (7000, 7000), (7000, 9000))
  settle()
  expect first.count(css(".preview")) == 2 and first.is_disabled("Undo")
  expect previews(first)[1] == [[(7, 7), (7, 9)]]
  expect previews(second)[0] == [[(2, 2), (5, 2)]]
}

test "two tabs that arrange at once keep each other's pieces, whole and ready to retype" {
  set_time_limit(120s)
  first = open_page()
  first.click("Draw your own")
  first.type("Word", "li")
  first.click("Add a drawing")
  first.click("Star")
  second = open_page()
  second.click("Edit drawing 1")
  second.click("Arrange")

  // The second is in the middle of a drag when the first saves.
  point_to(second, (9638, 5000))
  second.pointer_down()
  point_to(second, (13_638, 5000))
  first.click("Smaller")
  second.pointer_up()
  settle()
  for tab in [first, second] {
    tab.reload()
    expect stroke_starts(tab) == [[6, 10], [8], [10, 14]]
    tab.click("Edit drawing 2")
    expect span_of(exact_ink(tab)).is_across(4960, 11_040)
    tab.click("Edit drawing 3")
    tab.press("s")
    expect tab.value("Word") == "LI"
  }
}

test "sketching goes on when nothing can be saved" {
  tab = open_page()
  tab.set_storage_full(true)
  draw(tab, (2000, 2000), (5000, 2000))
  settle()
  expect ink(tab) == [[(2, 2), (5, 2)]]
}

// Saves drawings that are each one dot, as another tab would.
fn save_elsewhere(tab: BrowserTab, dots: [Int], is_heard: Bool = true) {
  theirs: List<Sketch> = dots.map(x => [[pond.Point { x: 1000 * x, y: 5000 }]])
  tab.store(:local, drawings_key, "\"{packing.pack(theirs)}\"", is_heard: is_heard)
}

test "a tab whose save failed doesn't write over what another has saved since" {
  tab = open_page()
  tab.set_storage_full(true)
  draw(tab, (2000, 2000), (5000, 2000))
  tab.set_storage_full(false)
  save_elsewhere(tab, [9])
  draw(tab, (3000, 3000), (5000, 3000))
  expect stroke_starts(tab) == [[2, 3]]
  expect tab.is_visible(unsaved_warning)
  tab.reload()
  expect stroke_starts(tab) == [[9]]
}

test "a tab that missed another's save doesn't write over it" {
  tab = open_page()
  save_elsewhere(tab, [9], is_heard: false)
  draw(tab, (2000, 2000), (5000, 2000))
  tab.reload()
  expect stroke_starts(tab) == [[9], [2]]
}

fn open_with_dots(dots: [Int]) -> BrowserTab {
  tab = open_small_tab()
  save_elsewhere(tab, dots)
  visit(tab, "/")
  tab
}

test "when two tabs' changes cross, what each of them drew is kept and saved" {
  set_time_limit(120s)
  tab = open_with_dots([1, 2])
  is_edit = each(true, false)
  if is_edit { tab.click("Edit drawing 1") }
  theirs = each("1 2 9", "2", "").words().list().filter_map(x => x.to_int())
  point_to(tab, (5000, 2000))
  tab.pointer_down()
  save_elsewhere(tab, theirs, is_heard: each(true, false))
  tab.pointer_up()
  settle()

  var expected: List<List<Int>> = theirs.map(x => [x])
  expected.push(if is_edit { [1, 5] } else { [5] })
  expect stroke_starts(tab) == expected
  tab.reload()
  expect stroke_starts(tab) == expected
}

test "if there's no room for both tabs' drawings, Undo brings back this tab's" {
  tab = open_with_dots([1])
  point_to(tab, (9000, 2000))
  tab.pointer_down()
  save_elsewhere(tab, [1, 2, 3, 4, 5, 6], is_heard: each(true, false))
  tab.pointer_up()
  settle()
  expect stroke_starts(tab) == [[1], [2], [3], [4], [5], [6]]
  expect tab.is_visible("Another tab has filled the shower. Undo brings back what you drew here.")
  tab.click("Undo")
  expect stroke_starts(tab) == [[1], [9]]
  tab.click("Redo")
  expect stroke_starts(tab) == [[1], [2], [3], [4], [5], [6]]
}

test "a drawing that another tab removes is gone here too" {
  tab = open_with_dots([1])
  draw(tab, (9000, 2000), (9000, 3000))
  save_elsewhere(tab, [1])
  settle()
  expect stroke_starts(tab) == [[1]]
}

test "a save that failed doesn't undo or double the changes that follow it" {
  tab = open_with_dots([1])
  tab.click("Edit drawing 1")
  tab.set_storage_full(true)
  draw(tab, (3000, 2000), (3000, 3000))
  draw(tab, (4000, 2000), (4000, 3000))
  tab.set_storage_full(false)
  draw(tab, (5000, 2000), (5000, 3000))
  expect ink(tab).size == 4 and tab.is_enabled("Undo")
  tab.reload()
  expect stroke_starts(tab) == [[1, 3, 4, 5]]
}

test "typing in a tab that missed another's save loses neither's work, even after Undo" {
  tab = open_with_dots([1])
  tab.click("Edit drawing 1")
  save_elsewhere(tab, [1, 9], is_heard: false)
  tab.type("Word", "i")
  tab.press("ctrl+z")
  tab.reload()
  expect stroke_starts(tab) == [[1], [9], [1, 8]]
}

test "saved drawings that can't be read are set aside, and not erased" {
  tab = open_with_dots([1, 2])
  whole = saved_text(tab)
  damaged = whole.replace("AAI", "AAM")
  tab.store(:local, drawings_key, damaged)
  tab.reload()
  draw(tab, (3000, 2000), (3000, 3000))
  expect tab.stored(:local, "{drawings_key}.unread") == damaged
}

test "whatever the storage and another tab do, work is either saved or said not to be" {
  set_time_limit(120s)
  tab = open_with_dots([1])
  tab.click("Edit drawing 1")
  var rng = random.new(each(1, 2, 3)), is_full = false
  for turn in 0..24 {
    if rng.below(3) == 0 { is_full = not is_full }
    tab.set_storage_full(is_full)

    // From halfway on, another tab sometimes replaces the drawings with a dot.
    has_company = turn >= 12 and rng.below(3) == 0
    if has_company {
      save_elsewhere(tab, [turn - 10], is_heard: rng.below(2) == 0)
    }

    if not tab.is_visible("Clear") { tab.click("Edit drawing 1") }
    if not has_company and rng.below(2) == 0 and tab.is_enabled("Undo") {
      tab.press("ctrl+z")
    } else {
      draw(tab, (15_000, 300 * turn + 500), (15_000, 300 * turn + 500))
    }

    stored = saved_lines(tab)
    expect tab.is_visible(unsaved_warning) == (previews(tab, unit: 1) != stored)
    if has_company {
      expect stored.any(lines => lines[0] == [(1000 * (turn - 10), 5000)])
    }
  }
}

// Each drawing's strokes, as a reload would show them.
fn saved_lines(tab: BrowserTab) -> List<Pairs> {
  saved = saving.read(saved_text(tab)) else panic("that can't be read")
  restore(saved).map(it => pairs_of(piece.lines_of(it.pieces)))
}
