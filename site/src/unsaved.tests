// Saying that the drawings aren't saved.
import random
import test_tabs { BoundingBox, BrowserTab, css, wait }
import ./helpers {
  draw, ink, open_blank_drawing, open_page, previews, row_drops, save_before_pieces, save_elsewhere,
  saved_text, settle, sketch_three, unsaved_warning,
}
import ./piece
import ./saving
import ./sketches { Pairs, dots_at, pairs_of }

with test_tabs

fn open_with_unsaved_star() -> BrowserTab {
  tab = open_page()
  sketch_three(tab)
  tab.click("Make it rain")
  tab.set_storage_full(true)
  tab.click("Edit drawing 1")
  expect not tab.is_visible(unsaved_warning)
  tab.click("Star")
  expect tab.is_visible(unsaved_warning)
  tab
}

test "the page says that changes aren't saved until they are" {
  set_time_limit(120s)
  tab = open_with_unsaved_star()
  wait(1m)
  expect tab.is_visible(unsaved_warning) and tab.count(css("[role='alert'] button")) == 0
  tab.click("Make it rain")
  settle()
  expect tab.is_visible(unsaved_warning)
  tab.resize(390, 800)
  expect tab.is_visible(unsaved_warning)
  tab.set_storage_full(false)
  tab.click("Edit drawing 1")
  tab.click("Heart")
  expect not tab.is_visible(unsaved_warning)
  tab.reload()
  tab.click("Edit drawing 1")
  expect ink(tab).size == 5
}

test "it goes on saying so after another tab has made room, and leaves that tab's drawings" {
  set_time_limit(120s)
  tab = open_with_unsaved_star()
  tab.set_storage_full(false)
  open_page().click("Remove drawing 3")
  settle()
  tab.click("Heart")
  expect tab.is_visible(unsaved_warning) and ink(tab).size == 5
  tab.reload()
  expect tab.is_visible("2 of 6") and not tab.is_visible(unsaved_warning)
}

fn overlaps(a: BoundingBox, b: BoundingBox) -> Bool {
  a.x < b.x + b.width and b.x < a.x + a.width and a.y < b.y + b.height and b.y < a.y + a.height
}

test "however the page is sized or scrolled, the warning is in sight and clear of the water" {
  set_time_limit(120s)
  tab = open_blank_drawing()
  (width, height) = each((320, 568), (390, 600), (667, 375), (800, 600), (932, 430), (1280, 800))
  tab.resize(width, height)
  tab.set_storage_full(true)
  tab.click("Star")
  if width < 800 { tab.click("Make it rain") }
  tab.scroll_by(css("body"), 0.0, -2000.0)
  for distance in [0.0, 25.0, 25.0, 25.0, 50.0, 100.0, 2000.0] {
    tab.scroll_by(css("body"), 0.0, distance)
    settle()
    box = tab.bounding_box(css(".unsaved"))
    expect 0.0 <= box.x and box.x + box.width <= F64(width)
    expect 0.0 <= box.y and box.y + box.height <= F64(height)
    expect not overlaps(box, tab.bounding_box(css(".puddle")))
    expect tab.is_visible(unsaved_warning) and not tab.overflows_horizontally(css("html"))
  }

  // The smaller windows did scroll.
  expect (tab.bounding_box(css("header")).y < -50.0) == (height < 800)
}

test "the water stays put if the warning comes or goes during a press" {
  set_time_limit(120s)
  tab = open_blank_drawing()
  tab.click("Star")
  (width, height, distance) = each((390, 600, 0.0), (390, 600, 2000.0), (1280, 800, 0.0))
  tab.resize(width, height)
  for is_full in [true, false] {
    tab.set_storage_full(is_full)
    tab.scroll_by(css("body"), 0.0, distance)
    settle()

    // A step that named the water would first scroll all of it into view.
    before = tab.bounding_box(css(".puddle"))
    y = before.y - tab.bounding_box(css("body")).y + before.height - 10.0
    tab.point_at(css("body"), before.x + 100.0, y)
    tab.pointer_down()
    tab.press("s")
    tab.press("left")
    settle()
    expect tab.is_visible(unsaved_warning) == is_full
    expect tab.bounding_box(css(".puddle")) == before
    tab.pointer_up()
  }
}

test "the warning is up only while there's something to lose, and a link still takes that" {
  set_time_limit(120s)
  tab = open_blank_drawing()
  tab.click("Heart")
  tab.set_storage_full(true)
  tab.click("Add a drawing")
  expect not tab.is_visible(unsaved_warning)
  tab.click("Fish")
  tab.click("Make it rain")
  expect tab.is_visible(unsaved_warning)
  tab.click("Copy link")
  friend = open_page("/#{(tab.copied() else "").cut('#').1 else ""}", browser: "friend")
  expect row_drops(friend) == [386, 490]
  tab.click("Undo")
  expect ink(tab).is_empty() and not tab.is_visible(unsaved_warning)
  tab.click("Redo")
  expect previews(tab)[1].size == 3
  expect tab.is_visible(unsaved_warning)
}

test "whatever the storage and another tab do, work is either saved or said not to be" {
  set_time_limit(120s)
  tab = open_page()
  save_before_pieces(tab, dots_at([1]))
  tab.reload()
  tab.click("Edit drawing 1")
  var rng = random.new(each(1, 2, 3)), is_full = false
  for turn in 0..24 {
    if rng.below(3) == 0 { is_full = not is_full }
    tab.set_storage_full(is_full)

    // From halfway on, another tab sometimes replaces the drawings with a dot, in either form.
    has_company = turn >= 12 and rng.below(3) == 0
    if has_company {
      is_heard = rng.below(2) == 0
      if turn % 2 == 0 {
        save_elsewhere(tab, [turn - 10], is_heard)
      } else {
        save_before_pieces(tab, dots_at([turn - 10]), is_heard)
      }
    }

    if not tab.is_visible("Clear") { tab.click("Edit drawing 1") }
    if not has_company and rng.below(2) == 0 and tab.is_enabled("Undo") {
      tab.press("ctrl+z")
    } else {
      draw(tab, (15_000, 300 * turn + 500), (15_000, 300 * turn + 500))
    }

    stored = saved_lines(tab)
    expect tab.is_visible(unsaved_warning) == (previews(tab, unit: 1) != stored)
    if has_company {
      expect stored.any(lines => lines[0] == [(1000 * (turn - 10), 5000)])
    }
  }
}

// Each drawing's strokes, as a reload would show them.
fn saved_lines(tab: BrowserTab) -> List<Pairs> {
  saved = saving.read(saved_text(tab)) else panic("that can't be read")
  drawings = saving.from_saved(saved) else panic("that can't be opened")
  drawings.map(it => pairs_of(piece.lines_of(it.pieces)))
}
