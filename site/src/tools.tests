// Adding a text or a figure.
import test_tabs { BrowserTab, role }
import ./helpers {
  click_times, draw, drawings_key, exact_ink, ink, open_blank_drawing, open_page, rain_and_hold,
  settle, shines,
}
import ./sketches { span_of }

with test_tabs

fn open_with_a_stroke() -> BrowserTab {
  tab = open_page()
  draw(tab, (1000, 1000), (2000, 1000))
  tab
}

test "a typed word joins the sketch, and Enter makes it rain" {
  tab = open_with_a_stroke()
  tab.type("Word", "li")
  expect ink(tab) == [[(1, 1), (2, 1)], [(6, 3), (6, 7), (9, 7)], [(10, 3), (10, 7)]]
  tab.press_in("Word", "enter")
  settle()
  tab.click("Hold picture 1")
  settle()
  expect shines(tab, (9638, 2900), (9638, 7100))
}

test "one Undo takes back a whole word" {
  tab = open_with_a_stroke()
  tab.type("Word", "l")
  tab.type("Word", "li")
  tab.click("Undo")
  expect ink(tab) == [[(1, 1), (2, 1)]] and tab.value("Word") == ""
}

test "a word that can't be written says why, and doesn't start the rain" {
  tab = open_with_a_stroke()
  tab.type("Word", "i")
  tab.type("Word", "iß")
  tab.press_in("Word", "enter")
  expect tab.texts(role(:alert)) == ["There's no “ß” to type, but you can draw it by hand."]
  expect ink(tab) == [[(1, 1), (2, 1)]]
  tab.type("Word", "CONGRATULATIONS")
  expect tab.texts(role(:alert)) == ["Only 12 letters fit on a line. Break that word with a space."]
  tab.type("Word", "HAPPY BIRTHDAY DEAR GRANDMA SAM")
  expect tab.texts(role(:alert)) == ["Only 3 lines fit. Give the rest a drawing of their own."]
  tab.type("Word", "HAPPY BIRTHDAY DEAR GRANDMA")
  expect tab.count(role(:alert)) == 0
}

test "a figure joins the word, and can be drawn on" {
  tab = open_with_a_stroke()
  tab.type("Word", "hi")
  tab.click("Star")
  tab.click("Draw")
  draw(tab, (1000, 9000), (15_000, 9000))
  expect ink(tab).map(stroke => Int(stroke.size)) == [2, 2, 2, 2, 2, 11, 2]
    and tab.value("Word") == ""
  rain_and_hold(tab, 1)
  expect shines(tab, (8000, 1250), (8950, 3950)) and shines(tab, (1000, 9000), (15_000, 9000))
}

test "while a text is refused, the drawing is as it was, and nothing makes it rain" {
  tab = open_page()
  tab.click("Draw your own")
  tab.click("Heart")
  heart = ink(tab)
  tab.type("Word", "JOS")
  expect ink(tab).size == 4
  tab.paste("Word", "€")
  expect ink(tab) == heart and tab.has_text(role(:alert), "€") and tab.is_disabled("Make it rain")
  tab.press_in("Word", "enter")
  tab.press_in("Star", "r")
  settle()
  expect ink(tab) == heart and tab.value("Word") == "JOS€"
  tab.press_in("Word", "end")
  tab.press("backspace")
  expect ink(tab).size == 4 and tab.is_enabled("Make it rain")
}

test "an accent, and each of three lines, shows in the rain" {
  set_time_limit(120s)
  tab = open_page()
  tab.click("Draw your own")

  // These strokes are the accent, and the first of the H, of the I and of the last A's.
  (text, chosen) = each(("josé", "5"), ("HAPPY BIRTHDAY DEAR GRANDMA", "0 11 40"))
  tab.type("Word", text)
  strokes = exact_ink(tab)
  rain_and_hold(tab, 1)
  for number in chosen.words() {
    stroke = strokes[number.to_int() else panic("that's no number")]
    expect shines(tab, stroke[0], stroke[1])
  }
}

test "a space in the word field doesn't wipe the sketch" {
  tab = open_with_a_stroke()
  tab.type("Word", " ")
  expect ink(tab) == [[(1, 1), (2, 1)]]
}

test "a letter that's refused doesn't forget what could be redone" {
  tab = open_with_a_stroke()
  tab.click("Undo")
  tab.type("Word", "€")
  tab.click("Redo")
  expect ink(tab) == [[(1, 1), (2, 1)]]
}

test "typing that leaves no word leaves the sketch, its saved copy and its history as they were" {
  set_time_limit(120s)
  tab = open_with_a_stroke()
  draw(tab, (1000, 3000), (2000, 3000))
  tab.click("Undo")
  saved = tab.stored(:local, drawings_key)
  for text in each("  ", "€", " €", "hi|", "hi| ", "h|h€|", "€|h||ß").split('|') {
    tab.type("Word", text)
  }

  expect ink(tab) == [[(1, 1), (2, 1)]] and tab.stored(:local, drawings_key) == saved
  tab.click("Redo")
  expect ink(tab) == [[(1, 1), (2, 1)], [(1, 3), (2, 3)]]
  tab.click("Undo")
  tab.click("Undo")
  expect ink(tab).is_empty() and tab.is_disabled("Undo")
}

test "after a reload, pressing a text puts it in the field, and retyping it is one Undo" {
  set_time_limit(120s)
  tab = open_blank_drawing()
  tab.click("Heart")
  tab.type("Word", "SAM")
  click_times(tab, "Smaller", 3)
  with_sam = exact_ink(tab)
  tab.reload()
  tab.click("Edit drawing 1")
  tab.click("Arrange")
  expect tab.value("Word") == ""
  draw(tab, (5830, 3925), (5830, 3925))
  expect tab.value("Word") == "SAM"

  // On the way it's emptied, made too wide for the water, and refused.
  tab.type("Word", "")
  expect exact_ink(tab) == with_sam[..1]
  tab.type("Word", "WWWWWWWWWWWWW")
  expect exact_ink(tab) == with_sam
  tab.type("Word", "ANNA")
  anna = span_of(exact_ink(tab)[1..])
  expect anna.is_across(4280, 11_720)
    and anna.is_down(3925, 6075)
    and exact_ink(tab)[0] == with_sam[0]
  tab.click("Undo")
  expect exact_ink(tab) == with_sam and tab.value("Word") == "SAM"
}

test "retyping a text as it was is no Undo, and deselecting it makes way for another" {
  tab = open_blank_drawing()
  tab.type("Word", "li")
  tab.click("Smaller")
  expect tab.value("Word") == "LI"
  tab.type("Word", "li")
  tab.click("Undo")
  expect span_of(exact_ink(tab)).is_tall(4200)
  draw(tab, (1000, 1000), (1000, 1000))
  expect tab.value("Word") == ""
  tab.type("Word", "i")
  expect ink(tab) == [[(6, 3), (6, 7), (9, 7)], [(10, 3), (10, 7)], [(8, 3), (8, 7)]]
}

test "a refused text is nothing to undo, and goes when something else is done" {
  tab = open_blank_drawing()
  tab.type("Word", "€")
  tab.press("ctrl+z")
  expect tab.is_disabled("Undo") and tab.value("Word") == "€" and tab.has_text(role(:alert), "€")
  tab.click("Heart")
  expect tab.value("Word") == "" and tab.count(role(:alert)) == 0 and tab.is_enabled("Make it rain")
}
