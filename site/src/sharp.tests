// Keeping some drawings sharp while the others thin. Toggles that cross another tab's changes are
// in two_tabs.tests.
import test_tabs { BrowserTab, css }
import ./helpers {
  click_and_settle, drawings_key, figures, ink, is_arranging, is_current, limit_key, open_page,
  open_small_tab, reading, row_drops, settle, sharp_rows, sketch_three, visit,
}

with test_tabs

fn open_with_three(limit: Int? = none) -> BrowserTab {
  tab = open_page()
  sketch_three(tab)
  click_and_settle(tab, "Make it rain")
  if limit is some(drops) { tab.type("Drops allowed", "{drops}") }
  tab
}

fn switch(number: Int) -> Text { "Keep sharp, drawing {number}" }

fn holds(tab: BrowserTab, number: Int) -> Bool {
  tab.is_visible("Play") and reading(tab) == "Lined up" and is_current(tab, number)
}

test "with no limit, keeping a drawing sharp changes no count, and holds its picture" {
  set_time_limit(120s)
  tab = open_with_three()
  before = figures(tab)
  expect row_drops(tab) == [438, 613, 498]
    and sharp_rows(tab).is_empty()
    and tab.is_visible("Pause")
  click_and_settle(tab, switch(2))
  expect row_drops(tab) == [438, 613, 498] and figures(tab) == before
  expect sharp_rows(tab) == [2] and holds(tab, 2)
}

test "a sharp drawing gets all of its drops, and that's one Undo" {
  set_time_limit(120s)
  tab = open_with_three(limit: 800)
  expect row_drops(tab) == [221, 322, 257]
  click_and_settle(tab, switch(2))
  expect row_drops(tab) == [85, 613, 102] and figures(tab) == ["800", "100%", "4.9"]
  click_and_settle(tab, "Undo")
  expect row_drops(tab) == [221, 322, 257] and sharp_rows(tab).is_empty() and holds(tab, 2)
  click_and_settle(tab, "Redo")
  expect row_drops(tab) == [85, 613, 102] and sharp_rows(tab) == [2]
}

test "any number of drawings can be sharp" {
  set_time_limit(120s)
  tab = open_with_three(limit: 1200)
  tab.click(switch(2))
  expect row_drops(tab) == [272, 613, 315]
  tab.click(switch(3))
  expect row_drops(tab) == [89, 613, 498] and sharp_rows(tab) == [2, 3] and holds(tab, 3)
  tab.click(switch(3))
  tab.click(switch(2))
  expect row_drops(tab) == [337, 481, 382] and holds(tab, 2)
}

test "the limit holds when sharp drawings need more, and the page says how many" {
  set_time_limit(120s)
  tab = open_with_three(limit: 613)
  tab.click(switch(2))
  expect row_drops(tab) == [0, 613, 0] and tab.texts(css(".weather p")).is_empty()
  before = tab.bounding_box("No limit")
  tab.type("Drops allowed", "579")
  tab.click(switch(3))
  expect row_drops(tab) == [0, 322, 257] and figures(tab)[0] == "579"
  expect tab.texts(css(".weather p")) == ["Sharp needs 1,111 drops"]
  expect tab.bounding_box("No limit") == before
}

test "a drawing stays sharp after a reload, in a second tab, and when it's moved" {
  set_time_limit(120s)
  tab = open_with_three(limit: 800)
  tab.click(switch(2))
  tab.reload()
  settle()
  second = open_page()
  expect row_drops(tab) == [85, 613, 102] and row_drops(second) == [85, 613, 102]
  tab.press_in("Move drawing 2", "space")
  tab.press("up")
  tab.press("space")
  settle()
  for it in [tab, second] {
    expect row_drops(it) == [613, 83, 104] and sharp_rows(it) == [1]
  }

  click_and_settle(second, switch(1))
  expect sharp_rows(tab).is_empty()
    and row_drops(tab) == row_drops(second)
    and row_drops(tab)[0] < 400
}

test "a drawing stays sharp when it's cleared and retyped, or removed and brought back" {
  set_time_limit(120s)
  tab = open_with_three(limit: 800)
  tab.click(switch(2))
  tab.click("Edit drawing 2")
  tab.click("Clear")
  tab.type("Word", "LOVE")
  click_and_settle(tab, "Make it rain")
  expect row_drops(tab) == [105, 573, 122]
  click_and_settle(tab, "Remove drawing 2")
  expect row_drops(tab) == [367, 433] and sharp_rows(tab).is_empty()
  click_and_settle(tab, "Undo")
  expect row_drops(tab) == [105, 573, 122] and sharp_rows(tab) == [2]
}

test "asking to edit a blank drawing keeps it open, in its place and sharp" {
  set_time_limit(120s)
  tab = open_with_three(limit: 800)
  tab.click(switch(2))
  for target in ["Edit drawing 2", "Clear", "Edit drawing 2", "Show drawing 2"] {
    tab.click(target)
  }

  expect tab.is_visible("3 of 6") and is_current(tab, 2)
  expect ink(tab).is_empty() and sharp_rows(tab) == [2]
  tab.type("Word", "LOVE")
  click_and_settle(tab, "Make it rain")
  expect row_drops(tab) == [105, 573, 122]
  tab.click("Add a drawing")
  tab.click("Edit drawing 4")
  expect tab.is_visible("4 of 6") and is_current(tab, 4) and tab.is_visible("Make it rain")

  // Leaving it for another drawing still drops it.
  tab.click("Edit drawing 1")
  expect tab.is_visible("3 of 6") and is_current(tab, 1)
}

test "a link holds just lines, and neither it nor the sample has anything sharp" {
  set_time_limit(120s)
  tab = open_with_three(limit: 800)
  tab.click("Copy link")
  link = tab.copied() else panic("nothing was copied")
  tab.click(switch(2))
  tab.click("Copy link")
  expect tab.copied() == link and tab.count(css(".sharp")) == 3

  address = "/#{link.cut('#').1 else ""}"
  friend = open_page(browser: "friend")
  expect friend.count(css(".sharp")) == 0
  for it in [friend, tab] {
    visit(it, address)
    expect figures(it)[0] == "1,549" and it.count(css(".sharp")) == 0
    it.type("Drops allowed", "800")
    expect row_drops(it) == [221, 322, 257]
  }
}

// The colors at a grid of places, with the rain stopped at this position on the track.
fn water_at(tab: BrowserTab, position: Int) -> List<(Int, Int, Int)> {
  tab.type("Time", "{position}")
  settle()
  List.filled_by(300, i => {
    color = tab.color_at(css("canvas"), 110.0 + 17.0 * F64(i % 20), 80.0 + 13.0 * F64(i / 20))
    (color.r, color.g, color.b)
  })
}

test "a sharp picture looks as it does with no limit, and a thin one as on so few drops" {
  set_time_limit(120s)
  tab = open_with_three()
  word = water_at(tab, 10_380)
  tab.type("Drops allowed", "321")
  (umbrella, fish) = (water_at(tab, 4560), water_at(tab, 16_200))
  for picture in [umbrella, word, fish] { expect picture.any(color => color.0 > 120) }
  tab.type("Drops allowed", "800")
  expect water_at(tab, 10_380) != word and water_at(tab, 4560) != umbrella
  tab.click(switch(2))
  expect water_at(tab, 10_380) == word
  expect water_at(tab, 4560) == umbrella and water_at(tab, 16_200) == fish
}

test "the switch works by keyboard and by touch, and fits a phone" {
  set_time_limit(120s)
  tab = open_small_tab()
  tab.add_touch_screen()
  tab.resize(340, 700)
  tab.visit("/")
  sketch_three(tab)
  click_and_settle(tab, "Make it rain")
  tab.press_in("Remove drawing 2", "tab")
  tab.press("space")
  expect sharp_rows(tab) == [2] and holds(tab, 2) and tab.is_focused(switch(2))
  tab.press("ctrl+z")
  expect sharp_rows(tab).is_empty()
  tab.tap(css("li:last-child .sharp"))
  expect sharp_rows(tab) == [3] and not tab.overflows_horizontally(css("html"))
  for box in tab.bounding_boxes(css(".sharp")) { expect box.height >= 24.0 }
}

test "a toggle while the drops are being timed holds its picture once they are, just that once" {
  set_time_limit(120s)
  tab = open_page()
  sketch_three(tab)
  tab.click("Make it rain")
  tab.click(switch(2))
  expect reading(tab) == "Timing drops…"
  settle()
  expect holds(tab, 2)
  click_and_settle(tab, "Remove drawing 3")
  expect tab.is_visible("Pause")
}

test "a toggle while sketching keeps the word and the tool, and is an Undo of its own" {
  tab = open_page()
  tab.click("Draw your own")
  tab.type("Word", "I")
  tab.click(switch(1))
  expect tab.value("Word") == "I" and is_arranging(tab)
  tab.type("Word", "HI")
  expect sharp_rows(tab) == [1]
  tab.click("Undo")
  expect sharp_rows(tab) == [1] and tab.value("Word") == "I"
  tab.click("Undo")
  expect sharp_rows(tab).is_empty() and tab.value("Word") == "I"
  tab.click("Redo")
  click_and_settle(tab, "Make it rain")
  expect sharp_rows(tab) == [1] and tab.is_visible("Pause")
}

// Umbrella, RAIN and Fish, as the page saved them before a drawing could be sharp.
const saved_before = [
  `[[{"strokes":"AAEPoBOIECIRDhEsDqwStgx6FLAKjhcGCPoZoQfNHGgHFB9ABtYiGAcUJN8HzSd6CPop0AqOK8oMei1U`,
  `DqwuXhEOLuATiC3AErUseBIYKxcRuCmpEZcoPBG4Jt4SGCWeErUkhhOII2UStSIbEhggtBG4H0ARlx3MEbgcZRIYGxsStR`,
  `n6E4gY4hK1F6ISGBZEEbgU1xGXE2kRuBIIEhgQwBK1D6ATiP_-H0ARlB9AHkYfMB72Hv8fnh6xIDoeRyDCHcYhMh0zIYUc`,
  `lCG5G-4hyhtIIbkaqSGFGhYhMhmVIMIZKyA6GN0fnhisHvYYnB5G__4fQAbWH0AEfv_-__8","left":4000000000,"to`,
  `p":1150000000,"scale":1000000}],[{"strokes":"AAEI8Bu8CPALVA3cC1QOwQtqD54LqhBpDBMRHAygEa4NTBIaD`,
  `hASXQ7lEnQPwhJdEJ8SGhF0Ea4SOBEcEuQQaRNxD54T2g7BFBoN3BQwCPAUMP_-DYgUMBLIG7z__hcMG7wcygtUIogbvP_`,
  `-GQQWUiCQFlL__ibMC1QmzBu8__4rEBu8KxALVDWQG7w1kAtU__7__w","words":{"text":"RAIN","letter_height`,
  `":4200},"left":2288000000,"top":2900000000,"scale":1000000}],[{"strokes":"AAELuBOIDNwRoA5VD8sQ`,
  `FA4bEggMoBQeC2kWQgqCGF4J9BpeCcQcXQoaHtgLGyG4DLok3w7qKC8RlCuIFJ4uxxfqMc4bWDHOC7guxw8mK4gScigvFX`,
  `wk3xgmIbgaVh7YG_UcXRz2Gl4dTBheHRwWQhyOFB4bpxIIGnAQFBj1DlUXRQzcFXALuBOI__4Yag2sGRoO7RmdEFwZ7RHq`,
  `GggTiBntFSYZnRa0GRoYIxhqGWT__hMkEJoS6RCgErEQsRJ9EM0SUBDyEisRHxIPEVMR_hGLEfgRxhH-EgESDxI5EisSbR`,
  `JQEpoSfRK_ErES2xLpEuwTJBLyE18S7BOXEtsTyxK_E_gSmhQdEm0UORI5FEoSARRQEcYUShGLFDkRUxQdER8T-BDyE8sQ`,
  `zROXELETXxCgEyQQmv_-__8","left":3000000000,"top":2500000000,"scale":1000000}]]`,
].join("")

test "drawings that were saved before there was a choice aren't sharp" {
  tab = open_small_tab()
  tab.store(:local, drawings_key, saved_before)
  tab.store(:local, limit_key, "800")
  visit(tab, "/")
  expect row_drops(tab) == [221, 322, 257] and sharp_rows(tab).is_empty()
}
