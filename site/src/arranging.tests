// The two tools, and changing a selection by the buttons and the pointer.
import test_tabs { BrowserTab, css }
import ./helpers {
  click_times, draw, drawings_key, exact_ink, figures, ink, is_arranging, limit_key, on_screen,
  open_blank_drawing, open_page, point_to, rain_and_hold, save_before_pieces, settle, shines,
  strokes_in,
}
import ./lettering
import ./packing
import ./sketches { pairs_of, span_of }

with test_tabs

fn has_frame(tab: BrowserTab) -> Bool { tab.count(css(".frame")) == 1 }

test "a name shrinks inside a heart, and the rain and a link get just those lines" {
  set_time_limit(120s)
  tab = open_blank_drawing()
  tab.click("Heart")
  heart = exact_ink(tab)
  expect span_of(heart).is_across(4427, 11_573) and span_of(heart).is_down(1750, 8500)
  tab.type("Word", "SAM")
  expect span_of(exact_ink(tab)[1..]).is_across(2498, 13_502)
  expect span_of(exact_ink(tab)[1..]).is_tall(4200)
  click_times(tab, "Smaller", 3)
  arranged = exact_ink(tab)
  expect span_of(arranged[1..]).is_across(5183, 10_817) and span_of(arranged[1..]).is_tall(2150)
  expect arranged[..1] == heart
  tab.click("Undo")
  expect span_of(exact_ink(tab)[1..]).is_tall(2688)
  tab.click("Redo")
  expect exact_ink(tab) == arranged and has_frame(tab)

  rain_and_hold(tab, 1)
  expect tab.count(css(".puddle > *")) == 1 and shines(tab, (10_817, 3925), (10_817, 6075))
  tab.click("Copy link")
  packed = (tab.copied() else "").cut('#').1 else ""
  [sent] = packing.unpack(packed) else panic("the link should have one drawing")
  expect pairs_of(sent) == arranged
  friend = open_page("/#{packed}", browser: "friend")
  expect figures(friend) == figures(tab)
  tab.reload()
  tab.click("Edit drawing 1")
  expect exact_ink(tab) == arranged
}

test "Smaller stops at its limits, and a press that changes nothing is no Undo" {
  tab = open_blank_drawing()
  tab.type("Word", "BIRTHDAY")
  for height in [2162, 1730, 1384, 1107, 1000] {
    expect span_of(exact_ink(tab)).is_tall(height)
    tab.click("Smaller")
  }

  expect span_of(exact_ink(tab)).is_tall(1000)
  tab.click("Undo")
  expect span_of(exact_ink(tab)).is_tall(1107)
  tab.click("Add a drawing")
  tab.click("Star")
  click_times(tab, "Smaller", 8)
  expect span_of(exact_ink(tab)).is_across(7000, 9000)
}

test "Delete removes just the selection, and Undo brings it back selected" {
  tab = open_page()
  draw(tab, (1000, 1000), (2000, 1000))
  expect tab.is_disabled("Delete") and tab.is_disabled("Smaller") and tab.is_disabled("Larger")
  tab.click("Fish")
  both = ink(tab)
  tab.click("Delete")
  expect ink(tab) == [[(1, 1), (2, 1)]] and not has_frame(tab)
  tab.press("ctrl+z")
  expect ink(tab) == both and has_frame(tab)
}

test "a new piece turns Arrange on, and a drawing opens with Draw, however it's opened" {
  set_time_limit(120s)
  tab = open_blank_drawing()
  for steps in [
    "Draw", "Clear", "Add a drawing", "Show drawing 1", "Make it rain|Edit drawing 1",
    "Smaller|Make it rain|Undo", "Remove drawing 1|Undo",
  ] {
    expect not is_arranging(tab)
    tab.click("Star")
    expect is_arranging(tab) and has_frame(tab)
    for step in steps.split('|') { tab.click(step) }
    expect not has_frame(tab)
  }

  expect not is_arranging(tab)
}

test "the controls fit a phone with the water in view, and the tool never moves the water" {
  tab = open_blank_drawing()
  (width, height) = each((320, 600), (390, 600), (900, 540), (1280, 800))
  tab.resize(width, height)
  settle()
  water = tab.bounding_box(css(".puddle"))
  tab.click("Heart")
  expect tab.bounding_box(css(".puddle")) == water and not tab.overflows_horizontally(css("html"))
  for box in tab.bounding_boxes(css(".arranging button")) {
    expect box.height >= 36.0 and box.y + box.height <= F64(height)
  }

  expect not tab.overflows_horizontally(css(".arranging button"))
}

test "a heart that's dragged stops at the edge, and grows until it spans the water" {
  tab = open_blank_drawing()
  tab.click("Heart")
  heart = exact_ink(tab)
  draw(tab, (8000, 8500), (16_000, 8500))
  expect span_of(exact_ink(tab)).is_across(8854, 16_000)
  expect span_of(exact_ink(tab)).is_down(1750, 8500)
  click_times(tab, "Larger", 2)
  largest = exact_ink(tab)
  expect span_of(largest).is_across(5413, 16_000) and span_of(largest).is_down(0, 10_000)
  tab.click("Larger")
  expect exact_ink(tab) == largest
  click_times(tab, "Undo", 3)
  expect exact_ink(tab) == heart
}

test "each handle works where it's drawn, even in a corner of the water" {
  set_time_limit(120s)
  tab = open_blank_drawing()
  if each(true, false) {
    tab.click("Heart")
  } else {
    draw(tab, (400, 400), (16_000, 10_000))
    tab.click("Arrange")
    draw(tab, (8200, 5200), (8200, 5200))
    tab.click("Larger")
  }

  before = span_of(exact_ink(tab))
  (width, height) = (before.right - before.left, before.bottom - before.top)
  water = tab.bounding_box(css(".puddle"))
  for number, handle in tab.bounding_boxes(css(".puddle .handle")) {
    // It's taken by its outer edge, and dragged a quarter of the way to the opposite corner.
    (across, down) = (1 - 2 * (number % 2), 1 - 2 * (number / 2))
    x = handle.x - water.x + 6.0 - 4.0 * F64(across)
    y = handle.y - water.y + 6.0 - 4.0 * F64(down)
    (dx, dy) = on_screen(tab, across * width / 4, down * height / 4)
    tab.point_at(css(".puddle"), x, y)
    tab.pointer_down()
    tab.point_at(css(".puddle"), x + dx, y + dy)
    tab.pointer_up()
    (left, top) = (before.left + max(across, 0) * width / 4, before.top + max(down, 0) * height / 4)
    expect span_of(exact_ink(tab)).is_across(left, left + width * 3 / 4)
    expect span_of(exact_ink(tab)).is_down(top, top + height * 3 / 4)
    tab.click("Undo")
    expect span_of(exact_ink(tab)) == before
  }
}

test "selecting, and a drag that comes back to its start, leave Undo and Redo as they were" {
  tab = open_page()
  draw(tab, (2000, 2000), (6000, 2000))
  draw(tab, (2000, 4000), (6000, 4000))
  tab.click("Undo")
  tab.click("Arrange")
  draw(tab, (1000, 1000), (8000, 7000))
  point_to(tab, (4000, 2000))
  tab.pointer_down()
  point_to(tab, (18_000, 9000))
  expect ink(tab) == [[(12, 9), (16, 9)]]
  point_to(tab, (4000, 2000))
  tab.pointer_up()
  expect tab.is_enabled("Redo")
  tab.click("Undo")
  expect ink(tab).is_empty()
}

type Interruption = touch_canceled | key_pressed | other_tab

test "a second finger is ignored, and a drag that's interrupted is kept where it was" {
  tab = open_page()
  draw(tab, (2000, 2000), (6000, 2000))
  tab.click("Arrange")
  (x, y) = on_screen(tab, 4000, 2000)
  tab.finger_down(css(".puddle"), x, y)
  tab.finger_down(css(".puddle"), 3.0 * x, 3.0 * y, finger: 2)
  tab.finger_move(css(".puddle"), 2.0 * x, 4.0 * y, finger: 2)
  tab.finger_up(finger: 2)
  tab.finger_move(css(".puddle"), x, 2.0 * y)
  interruption = each(Interruption.all)
  match interruption {
    :touch_canceled => tab.cancel_touch()
    :key_pressed => tab.press("r")
    :other_tab => tab.store(:local, drawings_key, "[]")
  }

  if interruption != :touch_canceled {
    tab.finger_move(css(".puddle"), x, 4.0 * y)
    tab.finger_up()
  }

  tab.reload()
  tab.click("Edit drawing 1")
  expect ink(tab) == [[(2, 4), (6, 4)]] and tab.is_visible("1 of 6")
}

test "a word that was saved before there were pieces rains as it did, and is separate strokes" {
  set_time_limit(120s)
  tab = open_page()
  save_before_pieces(tab, [lettering.write("BIRTHDAY")])
  tab.store(:local, limit_key, "400")
  tab.reload()
  settle()
  expect figures(tab)[0] == "400"
  tab.click("No limit")
  expect figures(tab)[0] == "645"
  tab.click("Edit drawing 1")
  word = exact_ink(tab)
  tab.click("Arrange")
  the_i = (word[2][0].0, 5000)
  draw(tab, the_i, the_i)
  tab.click("Delete")
  expect word[2].size == 2 and exact_ink(tab) == word[..2] + word[3..]
}

test "a dragged stroke keeps its place among the others, also after a reload" {
  set_time_limit(120s)
  tab = open_blank_drawing()
  for y in [2000, 4000, 6000] { draw(tab, (2000, y), (6000, y)) }
  before = exact_ink(tab)
  tab.click("Arrange")
  draw(tab, (4000, 6000), (9000, 8000))
  after = exact_ink(tab)
  expect after.size == 3 and after[..2] == before[..2]
  expect span_of(after[2..]).is_across(7000, 11_000) and span_of(after[2..]).is_down(8000, 8000)
  tab.press("escape")
  tab.press("s")
  expect strokes_in(tab, ".glow") == [[(2, 2), (6, 2)]]
  tab.reload()
  tab.click("Edit drawing 1")
  expect exact_ink(tab) == after
}
