// Two tabs that change the drawings, by turns or at once. The joining alone is in merging.tests.
import test_tabs { BrowserTab, css }
import ./helpers {
  click_and_settle, draw, drawings_key, exact_ink, ink, open_blank_drawing, open_page,
  open_with_dots, point_to, previews, save_before_pieces, save_elsewhere, saved_text, settle,
  sharp_rows, stroke_starts, unsaved_warning,
}
import ./sketches { dots_at, span_of }

with test_tabs

test "two tabs add to the same drawings, and neither can undo the other's work" {
  set_time_limit(120s)
  (first, second) = (open_page(), open_page())
  draw(first, (2000, 2000), (5000, 2000))
  settle()
  draw(second, (7000, 7000), (7000, 9000))
  settle()
  expect first.count(css(".preview")) == 2 and first.is_disabled("Undo")
  expect previews(first)[1] == [[(7, 7), (7, 9)]]
  expect previews(second)[0] == [[(2, 2), (5, 2)]]
}

test "two tabs that arrange at once keep each other's pieces, whole and ready to retype" {
  set_time_limit(120s)
  first = open_page()
  first.click("Draw your own")
  first.type("Word", "li")
  first.click("Add a drawing")
  first.click("Star")
  second = open_page()
  second.click("Edit drawing 1")
  second.click("Arrange")

  // The second is in the middle of a drag when the first saves.
  point_to(second, (9638, 5000))
  second.pointer_down()
  point_to(second, (13_638, 5000))
  first.click("Smaller")
  second.pointer_up()
  settle()
  for tab in [first, second] {
    tab.reload()
    expect stroke_starts(tab) == [[6, 10], [8], [10, 14]]
    tab.click("Edit drawing 2")
    expect span_of(exact_ink(tab)).is_across(4960, 11_040)
    tab.click("Edit drawing 3")
    tab.press("s")
    expect tab.value("Word") == "LI"
  }
}

test "a drawing that another tab removes is gone here too" {
  tab = open_with_dots([1])
  draw(tab, (9000, 2000), (9000, 3000))
  save_elsewhere(tab, [1])
  settle()
  expect stroke_starts(tab) == [[1]]
}

test "a tab that missed another's save doesn't write over it" {
  tab = open_page()
  save_elsewhere(tab, [9], is_heard: false)
  draw(tab, (2000, 2000), (5000, 2000))
  tab.reload()
  expect stroke_starts(tab) == [[9], [2]]
}

test "typing in a tab that missed another's save loses neither's work, even after Undo" {
  tab = open_with_dots([1])
  tab.click("Edit drawing 1")
  save_elsewhere(tab, [1, 9], is_heard: false)
  tab.type("Word", "i")
  tab.press("ctrl+z")
  tab.reload()
  expect stroke_starts(tab) == [[1], [9], [1, 8]]
}

test "a tab whose save failed doesn't write over what another has saved since" {
  tab = open_page()
  tab.set_storage_full(true)
  draw(tab, (2000, 2000), (5000, 2000))
  tab.set_storage_full(false)
  save_elsewhere(tab, [9])
  draw(tab, (3000, 3000), (5000, 3000))
  expect stroke_starts(tab) == [[2, 3]]
  expect tab.is_visible(unsaved_warning)
  tab.reload()
  expect stroke_starts(tab) == [[9]]
}

test "when two tabs' changes cross, what each of them drew is kept and saved" {
  set_time_limit(120s)
  tab = open_with_dots([1, 2])
  is_edit = each(true, false)
  if is_edit { tab.click("Edit drawing 1") }
  theirs = each("1 2 9", "2", "").words().list().filter_map(x => x.to_int())
  point_to(tab, (5000, 2000))
  tab.pointer_down()
  save_elsewhere(tab, theirs, is_heard: each(true, false))
  tab.pointer_up()
  settle()

  var expected: List<List<Int>> = theirs.map(x => [x])
  expected.push(if is_edit { [1, 5] } else { [5] })
  expect stroke_starts(tab) == expected
  tab.reload()
  expect stroke_starts(tab) == expected
}

test "a save in the form from before there were pieces is joined like any other" {
  set_time_limit(120s)
  tab = open_page()
  save_before_pieces(tab, dots_at([1, 2]))
  tab.reload()
  tab.click("Edit drawing 1")
  theirs: List<Int> = each([1, 2, 9], [2], [])
  point_to(tab, (5000, 2000))
  tab.pointer_down()
  save_before_pieces(tab, dots_at(theirs), is_heard: each(true, false))
  tab.pointer_up()
  var expected: List<List<Int>> = theirs.map(x => [x])
  expected.push([1, 5])
  expect stroke_starts(tab) == expected
  tab.reload()
  expect stroke_starts(tab) == expected
}

test "if there's no room for both tabs' drawings, Undo brings back this tab's" {
  tab = open_with_dots([1])
  point_to(tab, (9000, 2000))
  tab.pointer_down()
  save_elsewhere(tab, [1, 2, 3, 4, 5, 6], is_heard: each(true, false))
  tab.pointer_up()
  settle()
  expect stroke_starts(tab) == [[1], [2], [3], [4], [5], [6]]
  expect tab.is_visible("Another tab has filled the shower. Undo brings back what you drew here.")
  tab.click("Undo")
  expect stroke_starts(tab) == [[1], [9]]
  tab.click("Redo")
  expect stroke_starts(tab) == [[1], [2], [3], [4], [5], [6]]
}

// Both tabs have a heart, and the other has then saved what these clicks make of it.
fn open_unaware_of(clicks: [Str]) -> BrowserTab {
  (tab, other) = (open_blank_drawing(), open_page(browser: "other"))
  tab.click("Heart")
  for target in ["Draw your own", "Heart"] { other.click(target) }
  for target in clicks { click_and_settle(other, target) }
  tab.store(:local, drawings_key, saved_text(other), is_heard: false)
  tab
}

// The list is like this, and still is after a reload. Each drawing is known by its number of
// strokes. A heart or a star has one, and a fish three.
fn expect_kept(tab: BrowserTab, drawings: [Str]) {
  for is_reloaded in [false, true] {
    if is_reloaded { tab.reload() }
    shown = previews(tab)
    expect shown.size == drawings.size
    for i, strokes in shown {
      sharpness = if tab.is_checked("Keep sharp, drawing {i + 1}") { " sharp" } else { "" }
      expect "{strokes.size}{sharpness}" == drawings[i]
    }
  }
}

test "a new drawing is kept even if it's just like one that was there" {
  set_time_limit(120s)
  tab = open_unaware_of(["Add a drawing", "Fish"])
  tab.click("Add a drawing")
  click_and_settle(tab, "Heart")
  expect_kept(tab, ["1", "3", "1"])
}

test "a drawing that's made again as another tab removes it is saved" {
  set_time_limit(120s)
  tab = open_blank_drawing()
  draw(tab, (2000, 2000), (2000, 2000))
  tab.click("Add a drawing")
  point_to(tab, (2000, 2000))
  tab.pointer_down()
  tab.store(:local, drawings_key, "[]")
  tab.pointer_up()
  expect_kept(tab, ["1"])
}

test "one tab's toggle and another's stroke on the same drawing make one drawing with both" {
  set_time_limit(120s)
  first = open_page()
  draw(first, (2000, 2000), (2000, 2000))
  second = open_page()
  second.click("Edit drawing 1")
  point_to(second, (7000, 7000))
  second.pointer_down()
  first.click("Keep sharp, drawing 1")
  second.pointer_up()
  settle()
  for tab in [first, second] {
    tab.reload()
    tab.click("Edit drawing 1")
    expect tab.is_visible("1 of 6") and sharp_rows(tab) == [1] and ink(tab) == [[(2, 2)], [(7, 7)]]
  }
}

test "a toggle in a tab that missed another's save keeps that, and doubles nothing" {
  tab = open_page()
  draw(tab, (2000, 2000), (2000, 2000))
  tab.click("Add a drawing")
  draw(tab, (7000, 7000), (7000, 7000))
  both = saved_text(tab)
  click_and_settle(tab, "Remove drawing 2")
  tab.store(:local, drawings_key, both, is_heard: false)
  click_and_settle(tab, "Keep sharp, drawing 1")

  // The other tab's drawing makes it a new shower, which plays as any does.
  expect tab.is_visible("2 of 6") and sharp_rows(tab) == [1] and tab.is_visible("Pause")
  tab.reload()
  expect tab.is_visible("2 of 6") and sharp_rows(tab) == [1]
}

const lost_toggle =
  "A Keep sharp toggle wasn't kept, because two tabs changed the drawings at once."

test "a toggle reaches a drawing that the other tab has added to" {
  set_time_limit(120s)
  tab = open_unaware_of(["Star", "Add a drawing", "Fish"])
  click_and_settle(tab, "Keep sharp, drawing 1")
  expect not tab.is_visible(lost_toggle)
  expect_kept(tab, ["2 sharp", "3"])
}

test "a toggle whose drawing can't be told goes to no other, and the page says so" {
  set_time_limit(120s)
  tab = open_unaware_of(["Remove drawing 1", "Fish"])
  click_and_settle(tab, "Keep sharp, drawing 1")
  expect tab.is_visible(lost_toggle)
  expect_kept(tab, ["3"])
}

test "the other tab's toggle reaches a text that this one retypes" {
  set_time_limit(120s)
  tab = open_blank_drawing()
  tab.type("Word", "I")
  thin = saved_text(tab)
  tab.store(:local, drawings_key, thin.replace("}]]", `,"sharp":true}]]`), is_heard: false)
  tab.paste("Word", "I")
  expect not tab.is_visible(lost_toggle)
  expect_kept(tab, ["2 sharp"])
}
