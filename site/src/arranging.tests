// The two tools, and the buttons that change a selection.
import test_tabs { BrowserTab, css }
import ./helpers {
  click_times, draw, exact_ink, figures, ink, is_arranging, open_blank_drawing, open_page,
  rain_and_hold, settle, shines, span_of,
}
import ./packing

with test_tabs

fn has_frame(tab: BrowserTab) -> Bool { tab.count(css(".frame")) == 1 }

test "a name shrinks inside a heart, and the rain and a link get just those lines" {
  set_time_limit(120s)
  tab = open_blank_drawing()
  tab.click("Heart")
  heart = exact_ink(tab)
  expect span_of(heart).is_across(4427, 11_573) and span_of(heart).is_down(1750, 8500)
  tab.type("Word", "SAM")
  expect span_of(exact_ink(tab)[1..]).is_across(2498, 13_502)
  expect span_of(exact_ink(tab)[1..]).is_tall(4200)
  click_times(tab, "Smaller", 3)
  arranged = exact_ink(tab)
  expect span_of(arranged[1..]).is_across(5183, 10_817) and span_of(arranged[1..]).is_tall(2150)
  expect arranged[..1] == heart
  tab.click("Undo")
  expect span_of(exact_ink(tab)[1..]).is_tall(2688)
  tab.click("Redo")
  expect exact_ink(tab) == arranged and has_frame(tab)

  rain_and_hold(tab, 1)
  expect tab.count(css(".puddle > *")) == 1 and shines(tab, (10_817, 3925), (10_817, 6075))
  tab.click("Copy link")
  packed = (tab.copied() else "").cut('#').1 else ""
  [sent] = packing.unpack(packed) else panic("the link should have one drawing")
  expect sent.map(stroke => stroke.map(point => (Int(point.x), Int(point.y)))) == arranged
  friend = open_page("/#{packed}", browser: "friend")
  expect figures(friend) == figures(tab)
  tab.reload()
  tab.click("Edit drawing 1")
  expect exact_ink(tab) == arranged
}

test "Smaller stops at its limits, and a press that changes nothing is no Undo" {
  tab = open_blank_drawing()
  tab.type("Word", "BIRTHDAY")
  for height in [2162, 1730, 1384, 1107, 1000] {
    expect span_of(exact_ink(tab)).is_tall(height)
    tab.click("Smaller")
  }

  expect span_of(exact_ink(tab)).is_tall(1000)
  tab.click("Undo")
  expect span_of(exact_ink(tab)).is_tall(1107)
  tab.click("Add a drawing")
  tab.click("Star")
  click_times(tab, "Smaller", 8)
  expect span_of(exact_ink(tab)).is_across(7000, 9000)
}

test "Delete removes just the selection, and Undo brings it back selected" {
  tab = open_page()
  draw(tab, (1000, 1000), (2000, 1000))
  expect tab.is_disabled("Delete") and tab.is_disabled("Smaller") and tab.is_disabled("Larger")
  tab.click("Fish")
  both = ink(tab)
  tab.click("Delete")
  expect ink(tab) == [[(1, 1), (2, 1)]] and not has_frame(tab)
  tab.press("ctrl+z")
  expect ink(tab) == both and has_frame(tab)
}

test "a new piece turns Arrange on, and a drawing opens with Draw, however it's opened" {
  set_time_limit(120s)
  tab = open_blank_drawing()
  for steps in [
    "Draw", "Clear", "Add a drawing", "Show drawing 1", "Make it rain|Edit drawing 1",
    "Smaller|Make it rain|Undo", "Remove drawing 1|Undo",
  ] {
    expect not is_arranging(tab)
    tab.click("Star")
    expect is_arranging(tab) and has_frame(tab)
    for step in steps.split('|') { tab.click(step) }
    expect not has_frame(tab)
  }

  expect not is_arranging(tab)
}

test "the controls fit a phone with the water in view, and the tool never moves the water" {
  tab = open_blank_drawing()
  (width, height) = each((320, 600), (390, 600), (900, 540), (1280, 800))
  tab.resize(width, height)
  settle()
  water = tab.bounding_box(css(".puddle"))
  tab.click("Heart")
  expect tab.bounding_box(css(".puddle")) == water and not tab.overflows_horizontally(css("html"))
  for box in tab.bounding_boxes(css(".arranging button")) {
    expect box.height >= 36.0 and box.y + box.height <= F64(height)
  }

  expect not tab.overflows_horizontally(css(".arranging button"))
}
