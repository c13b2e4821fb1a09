// The limit on drops, and the figures that go with it.
import test_tabs { BrowserTab, css }
import ./helpers { figures, open_page, settle }
import ./lettering
import ./packing

with test_tabs

fn falling(tab: BrowserTab) -> Int {
  figures(tab)[0].replace(",", "").to_int() else panic("that's no number")
}

fn add_word(tab: BrowserTab, word: Str) {
  tab.click(if tab.is_visible("Draw your own") { "Draw your own" } else { "Add a drawing" })
  tab.type("Word", word)
  click_and_settle(tab, "Make it rain")
}

fn click_and_settle(tab: BrowserTab, target: Str) {
  tab.click(target)
  settle()
}

fn reload(tab: BrowserTab) {
  tab.reload()
  settle()
}

fn visit(tab: BrowserTab, address: Str) {
  tab.visit(address)
  settle()
}

test "the top of the slider is a real limit, which only the switch lifts" {
  set_time_limit(120s)
  tab = open_page()
  add_word(tab, "I")
  expect falling(tab) == 67
  tab.type("Drops allowed", "50")
  tab.type("Drops allowed", "67")
  add_word(tab, "BIRTHDAY")
  expect falling(tab) == 67 and not tab.is_checked("No limit")
  tab.click("No limit")
  expect falling(tab) == 717 and tab.is_checked("No limit")
  tab.click("No limit")
  add_word(tab, "LOVE")
  expect falling(tab) == 717
}

test "a limit keeps its number when fewer drops are needed, and after a reload" {
  set_time_limit(120s)
  tab = open_page()
  add_word(tab, "I")
  add_word(tab, "BIRTHDAY")
  tab.type("Drops allowed", "400")
  reload(tab)
  expect falling(tab) == 400
  click_and_settle(tab, "Remove drawing 2")
  expect tab.texts(css(".allowed")) == ["400"] and falling(tab) == 67
  expect tab.texts(css(".weather p")) == ["This shower needs only 67 drops."]
  click_and_settle(tab, "Undo")
  expect falling(tab) == 400 and tab.value("Drops allowed") == "400"
  expect tab.texts(css(".weather p")).is_empty()
  reload(tab)
  expect falling(tab) == 400 and tab.value("Drops allowed") == "400"
  expect not tab.is_checked("No limit")
  tab.click("No limit")
  reload(tab)
  expect falling(tab) == 717
}

test "a limit that's tried on the sample doesn't stay on for one's own drawing" {
  tab = open_page()
  tab.type("Drops allowed", "30")
  expect falling(tab) == 30
  add_word(tab, "BIRTHDAY")
  expect falling(tab) == 645 and tab.is_checked("No limit")
}

test "a link opens with no limit, and one that's set there leaves one's own alone" {
  set_time_limit(120s)
  link = "/#{packing.pack([lettering.write("LOVE")])}"
  tab = open_page()
  add_word(tab, "I")
  tab.type("Drops allowed", "20")
  visit(tab, link)
  expect falling(tab) == 566
  tab.type("Drops allowed", "100")
  expect falling(tab) == 100
  click_and_settle(tab, "Back to your drawings")
  expect falling(tab) == 20
  reload(tab)
  expect falling(tab) == 20
  visit(tab, link)
  expect falling(tab) == 566
}
