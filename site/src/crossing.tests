// Changes in a tab that hasn't heard of another's save.
import test_tabs { BrowserTab, css }
import ./helpers { draw, open_blank_drawing, open_page, point_to, settle, strokes_in }

with test_tabs

const lost_toggle =
  "A Keep sharp toggle wasn't kept, because two tabs changed the drawings at once."

fn click_all(tab: BrowserTab, targets: [Str]) {
  for target in targets { tab.click(target) }
  settle()
}

// Both tabs have a heart, and the other has then saved what these clicks make of it.
fn open_unaware_of(clicks: [Str]) -> BrowserTab {
  (tab, other) = (open_blank_drawing(), open_page(browser: "other"))
  tab.click("Heart")
  click_all(other, ["Draw your own", "Heart"])
  click_all(other, clicks)
  tab.store(:local, "rain-that-draws", other.stored(:local, "rain-that-draws"), is_heard: false)
  tab
}

// Each drawing is known by its number of strokes. A heart or a star has one, and a fish three.
fn listed(tab: BrowserTab) -> List<Text> {
  List.filled_by(tab.count(css(".preview")), i => {
    strokes = strokes_in(tab, "[aria-label='Show drawing {i + 1}']").size
    if tab.is_checked("Keep sharp, drawing {i + 1}") { "{strokes} sharp" } else { "{strokes}" }
  })
}

fn expect_kept(tab: BrowserTab, drawings: [Str]) {
  expect listed(tab).join(", ") == drawings.join(", ")
  tab.reload()
  expect listed(tab).join(", ") == drawings.join(", ")
}

test "a new drawing is kept even if it's just like one that was there" {
  set_time_limit(120s)
  tab = open_unaware_of(["Add a drawing", "Fish"])
  click_all(tab, ["Add a drawing", "Heart"])
  expect_kept(tab, ["1", "3", "1"])
}

test "a toggle reaches a drawing that the other tab has added to" {
  set_time_limit(120s)
  tab = open_unaware_of(["Star", "Add a drawing", "Fish"])
  click_all(tab, ["Keep sharp, drawing 1"])
  expect not tab.is_visible(lost_toggle)
  expect_kept(tab, ["2 sharp", "3"])
}

test "a toggle whose drawing can't be told goes to no other, and the page says so" {
  set_time_limit(120s)
  tab = open_unaware_of(["Remove drawing 1", "Fish"])
  click_all(tab, ["Keep sharp, drawing 1"])
  expect tab.is_visible(lost_toggle)
  expect_kept(tab, ["3"])
}

test "the other tab's toggle reaches a text that this one retypes" {
  set_time_limit(120s)
  tab = open_blank_drawing()
  tab.type("Word", "I")
  thin = tab.stored(:local, "rain-that-draws") else panic("nothing is saved")
  tab.store(:local, "rain-that-draws", thin.replace("}]]", `,"sharp":true}]]`), is_heard: false)
  tab.paste("Word", "I")
  expect not tab.is_visible(lost_toggle)
  expect_kept(tab, ["2 sharp"])
}

test "a drawing that's made again as another tab removes it is saved" {
  set_time_limit(120s)
  tab = open_blank_drawing()
  draw(tab, (2000, 2000), (2000, 2000))
  tab.click("Add a drawing")
  point_to(tab, (2000, 2000))
  tab.pointer_down()
  tab.store(:local, "rain-that-draws", "[]")
  tab.pointer_up()
  expect_kept(tab, ["1"])
}
