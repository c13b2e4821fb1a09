// Changes in a tab that hasn't heard of another's save.
import test_tabs { BrowserTab }
import ./helpers {
  click_and_settle, draw, drawings_key, open_blank_drawing, open_page, point_to, previews,
  saved_text,
}

with test_tabs

const lost_toggle =
  "A Keep sharp toggle wasn't kept, because two tabs changed the drawings at once."

// Both tabs have a heart, and the other has then saved what these clicks make of it.
fn open_unaware_of(clicks: [Str]) -> BrowserTab {
  (tab, other) = (open_blank_drawing(), open_page(browser: "other"))
  tab.click("Heart")
  for target in ["Draw your own", "Heart"] { other.click(target) }
  for target in clicks { click_and_settle(other, target) }
  tab.store(:local, drawings_key, saved_text(other), is_heard: false)
  tab
}

// The list is like this, and still is after a reload. Each drawing is known by its number of
// strokes. A heart or a star has one, and a fish three.
fn expect_kept(tab: BrowserTab, drawings: [Str]) {
  for is_reloaded in [false, true] {
    if is_reloaded { tab.reload() }
    shown = previews(tab)
    expect shown.size == drawings.size
    for i, strokes in shown {
      sharpness = if tab.is_checked("Keep sharp, drawing {i + 1}") { " sharp" } else { "" }
      expect "{strokes.size}{sharpness}" == drawings[i]
    }
  }
}

test "a new drawing is kept even if it's just like one that was there" {
  set_time_limit(120s)
  tab = open_unaware_of(["Add a drawing", "Fish"])
  tab.click("Add a drawing")
  click_and_settle(tab, "Heart")
  expect_kept(tab, ["1", "3", "1"])
}

test "a toggle reaches a drawing that the other tab has added to" {
  set_time_limit(120s)
  tab = open_unaware_of(["Star", "Add a drawing", "Fish"])
  click_and_settle(tab, "Keep sharp, drawing 1")
  expect not tab.is_visible(lost_toggle)
  expect_kept(tab, ["2 sharp", "3"])
}

test "a toggle whose drawing can't be told goes to no other, and the page says so" {
  set_time_limit(120s)
  tab = open_unaware_of(["Remove drawing 1", "Fish"])
  click_and_settle(tab, "Keep sharp, drawing 1")
  expect tab.is_visible(lost_toggle)
  expect_kept(tab, ["3"])
}

test "the other tab's toggle reaches a text that this one retypes" {
  set_time_limit(120s)
  tab = open_blank_drawing()
  tab.type("Word", "I")
  thin = saved_text(tab)
  tab.store(:local, drawings_key, thin.replace("}]]", `,"sharp":true}]]`), is_heard: false)
  tab.paste("Word", "I")
  expect not tab.is_visible(lost_toggle)
  expect_kept(tab, ["2 sharp"])
}

test "a drawing that's made again as another tab removes it is saved" {
  set_time_limit(120s)
  tab = open_blank_drawing()
  draw(tab, (2000, 2000), (2000, 2000))
  tab.click("Add a drawing")
  point_to(tab, (2000, 2000))
  tab.pointer_down()
  tab.store(:local, drawings_key, "[]")
  tab.pointer_up()
  expect_kept(tab, ["1"])
}
