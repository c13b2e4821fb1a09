// Saying that the drawings aren't saved.
import test_tabs { BrowserTab, css, wait }
import ./helpers { ink, open_page, settle, sketch_three }

with test_tabs

const warning = "Your changes aren't saved. A reload will lose them."

fn open_with_unsaved_star() -> BrowserTab {
  tab = open_page()
  sketch_three(tab)
  tab.click("Make it rain")
  tab.set_storage_full(true)
  tab.click("Edit drawing 1")
  expect not tab.is_visible(warning)
  tab.click("Star")
  expect tab.is_visible(warning)
  tab
}

test "the page says that changes aren't saved until they are" {
  set_time_limit(120s)
  tab = open_with_unsaved_star()
  wait(1m)
  expect tab.is_visible(warning) and tab.count(css("[role='alert'] button")) == 0
  tab.click("Make it rain")
  settle()
  expect tab.is_visible(warning)
  tab.resize(390, 800)
  expect tab.is_visible(warning)
  tab.set_storage_full(false)
  tab.click("Edit drawing 1")
  tab.click("Heart")
  expect not tab.is_visible(warning)
  tab.reload()
  tab.click("Edit drawing 1")
  expect ink(tab).size == 5
}

test "it goes on saying so after another tab has made room, and leaves that tab's drawings" {
  set_time_limit(120s)
  tab = open_with_unsaved_star()
  tab.set_storage_full(false)
  open_page().click("Remove drawing 3")
  settle()
  tab.click("Heart")
  expect tab.is_visible(warning) and ink(tab).size == 5
  tab.reload()
  expect tab.is_visible("2 of 6") and not tab.is_visible(warning)
}
