// Lining up several drawings in one shower.
import test_tabs { BrowserTab, css, wait }
import ./helpers {
  click_and_settle, draw, figures, ink, is_current, open_blank_drawing, open_page, rain_and_hold,
  reading, row_drops, settle, shines, stroke_starts, strokes_in,
}

with test_tabs

// A long upright line at 3, and then a short one at 12.
fn open_with_two() -> BrowserTab {
  tab = open_page()
  draw(tab, (3000, 1000), (3000, 9000))
  tab.click("Add a drawing")
  draw(tab, (12_000, 4000), (12_000, 6000))
  tab
}

fn shows_long(tab: BrowserTab) -> Bool { shines(tab, (3000, 1000), (3000, 9000)) }
fn shows_short(tab: BrowserTab) -> Bool { shines(tab, (12_000, 4000), (12_000, 6000)) }

test "each drawing forms in its turn" {
  tab = open_with_two()
  rain_and_hold(tab, 1)
  expect stroke_starts(tab) == [[3], [12]] and shows_long(tab) and not shows_short(tab)
  click_and_settle(tab, "Show drawing 2")
  expect shows_short(tab) and not shows_long(tab)
  expect strokes_in(tab, ".current .lines") == [[(12, 4), (12, 6)]]
}

test "the drawings share one allowance of drops, which outlasts a change to them" {
  tab = open_with_two()
  rain_and_hold(tab, 1)
  tab.type("Drops allowed", "40")
  shares = row_drops(tab)
  expect shares.sum() == 40 and shares[0] > 2 * shares[1] > 0
  tab.click("Add a drawing")
  tab.click("Heart")
  rain_and_hold(tab, 3)
  expect figures(tab)[0] == "40" and tab.texts(css(".allowed")) == ["40"]
}

test "the switch lifts the limit for drawings that come later too" {
  tab = open_with_two()
  rain_and_hold(tab, 1)
  before = tab.value("Drops allowed").to_int() else panic("the slider has no number")
  tab.type("Drops allowed", "40")
  tab.click("No limit")
  tab.click("Add a drawing")
  tab.click("Heart")
  rain_and_hold(tab, 3)
  expect (figures(tab)[0].to_int() else 0) > before + 100
}

test "moving a drawing changes the order of the rain" {
  tab = open_with_two()
  rain_and_hold(tab, 1)
  tab.press_in("Move drawing 2", "space")
  tab.press("up")
  tab.press("space")
  settle()
  click_and_settle(tab, "Show drawing 1")
  expect stroke_starts(tab) == [[12], [3]] and shows_short(tab)
}

test "editing adds to that drawing alone" {
  tab = open_with_two()
  rain_and_hold(tab, 2)
  tab.click("Edit drawing 1")
  draw(tab, (5000, 5000), (7000, 5000))
  expect ink(tab) == [[(3, 1), (3, 9)], [(5, 5), (7, 5)]]
  click_and_settle(tab, "Show drawing 2")
  expect ink(tab) == [[(12, 4), (12, 6)]]
}

test "removing can be undone, and removing everything leaves still water" {
  tab = open_with_two()
  rain_and_hold(tab, 1)
  tab.click("Remove drawing 1")
  settle()
  click_and_settle(tab, "Show drawing 1")
  expect stroke_starts(tab) == [[12]] and shows_short(tab)
  tab.click("Remove drawing 1")
  settle()
  expect tab.is_disabled("Make it rain") and not shows_short(tab)
  tab.click("Undo")
  tab.click("Undo")
  expect stroke_starts(tab) == [[3], [12]]
}

test "a drawing that's left blank isn't part of the shower" {
  tab = open_with_two()
  tab.click("Add a drawing")
  expect tab.is_visible("3 of 6") and tab.is_disabled("Add a drawing")
  rain_and_hold(tab, 2)
  expect tab.is_visible("2 of 6") and tab.count(css(".moments button")) == 2
}

test "pressing on the rain starts a new drawing, until the shower is full" {
  set_time_limit(120s)
  tab = open_page()
  for x in 1..=6 {
    draw(tab, (1000 * x, 5000), (1000 * x, 5000))
    tab.click("Make it rain")
  }

  draw(tab, (9000, 5000), (9000, 8000))
  expect stroke_starts(tab) == [[1], [2], [3], [4], [5], [6]] and tab.is_disabled("Add a drawing")
  expect tab.is_visible("The shower is full. Edit a drawing, or remove one to make room.")
}

test "the rain starts with the drawing that was just sketched" {
  tab = open_with_two()
  tab.click("Make it rain")
  wait(4800ms)
  expect shows_short(tab)
}

test "with reduced motion, the rain is held on the drawing that was just sketched" {
  tab = open_blank_drawing()
  tab.set_reduced_motion(true)
  for target in ["Heart", "Add a drawing", "Fish", "Make it rain"] { click_and_settle(tab, target) }
  expect tab.is_visible("Play") and reading(tab) == "Lined up"
  expect is_current(tab, 2)
}

test "a change to the list starts the rain from the first drawing, even while drops are timed" {
  tab = open_with_two()
  tab.click("Add a drawing")
  tab.click("Heart")
  tab.click("Make it rain")
  if each(true, false) { settle() }
  tab.click("Remove drawing 1")
  settle()
  expect is_current(tab, 1)
}
