// Undo and Redo, by button and by key. What makes one step of a drag, of typing or of a toggle is
// tested with that control.
import random
import test_tabs { BrowserTab, css, role }
import ./helpers {
  draw, drawings_key, exact_ink, ink, open_blank_drawing, open_page, open_with_three_strokes,
  press_all, sketch_three,
}
import ./sketches { Pairs, span_of }

with test_tabs

test "strokes and clearing can be undone and redone, and a blank can't be rained" {
  tab = open_page()
  draw(tab, (2000, 2000), (5000, 2000))
  draw(tab, (2000, 6000), (5000, 8000))
  tab.click("Clear")
  expect ink(tab).is_empty() and tab.is_disabled("Make it rain")
  tab.click("Undo")
  tab.click("Undo")
  expect ink(tab) == [[(2, 2), (5, 2)]]
  tab.click("Redo")
  expect ink(tab) == [[(2, 2), (5, 2)], [(2, 6), (5, 8)]]
}

test "the keys undo and redo" {
  tab = open_page()
  draw(tab, (2000, 2000), (5000, 2000))
  tab.press("ctrl+z")
  expect ink(tab).is_empty()
  tab.press("ctrl+shift+z")
  expect ink(tab) == [[(2, 2), (5, 2)]]
}

fn press_times(tab: BrowserTab, key: Str, times: Int) {
  for _ in 0..times { tab.press(key) }
}

test "the key for Undo does nothing once there's no more to undo" {
  set_time_limit(120s)
  tab = open_blank_drawing()
  tab.press_in("Word", "h")
  press_all(tab, "i backspace backspace")
  for y in [2000, 4000, 6000] { draw(tab, (2000, y), (6000, y)) }
  strokes = exact_ink(tab)
  press_times(tab, "ctrl+z", 6)
  expect ink(tab).is_empty() and tab.value("Word") == ""
  expect not tab.is_focused("Word") and tab.is_enabled("Redo")
  press_times(tab, "ctrl+shift+z", 3)
  expect exact_ink(tab) == strokes and strokes.size == 3
}

test "the keys for Redo do nothing once there's no more to redo" {
  set_time_limit(120s)
  tab = open_blank_drawing()
  tab.press_in("Word", "a")
  press_all(tab, "n n a")
  tab.click("Heart")
  both = exact_ink(tab)
  (undo, redo) = each(("ctrl+z", "ctrl+shift+z"), ("ctrl+z", "ctrl+y"), ("meta+z", "meta+shift+z"))
  press_times(tab, undo, 4)
  expect ink(tab).is_empty()
  press_times(tab, redo, 3)
  expect exact_ink(tab) == both
  tab.reload()
  tab.click("Edit drawing 1")
  expect exact_ink(tab) == both
}

test "in the field, the keys undo and redo the drawing, and not the letters" {
  tab = open_blank_drawing()
  tab.press_in("Word", "a")
  press_all(tab, "n n a")
  anna = exact_ink(tab)
  tab.click("Smaller")
  small = exact_ink(tab)
  tab.press_in("Word", "end")
  tab.press("s")
  expect tab.value("Word") == "ANNAs"
  for (key, lines, word) in [
    ("ctrl+z", small, "ANNA"),
    ("ctrl+z", anna, "ANNA"),
    ("ctrl+z", [], ""),
    ("ctrl+z", [], ""),
    ("ctrl+shift+z", anna, "ANNA"),
  ] {
    tab.press(key)
    expect exact_ink(tab) == lines and tab.value("Word") == word and tab.is_focused("Word")
  }
}

// A plain "Star" would match the button's tooltip too.
fn star() -> Text { role(:button, "Star") }

type Work = type_a | backspace | type_refused | star | smaller | sharp | add | rain | edit_first

fn do_work(tab: BrowserTab, work: Work) {
  if not tab.is_visible("Word") { tab.click("Edit drawing 1") }
  match work {
    :type_a => tab.press_in("Word", "a")
    :backspace => tab.press_in("Word", "backspace")
    :type_refused => tab.press_in("Word", "=")
    :star => tab.click(star())
    :smaller => tab.press_in(star(), "-")
    :sharp => tab.click("Keep sharp, drawing 1")
    :add => tab.press_in(star(), "n")
    :rain => tab.press_in(star(), "r")
    :edit_first => tab.click("Edit drawing 1")
  }
}

fn can_press(tab: BrowserTab, button: Str) -> Bool { tab.is_enabled(role(:button, button)) }

// All that Undo and Redo can change.
fn state_of(tab: BrowserTab) -> (Text?, Text?, Int, Bool, Bool) {
  word = if tab.is_visible("Word") { some(tab.value("Word")) } else { none }
  saved = tab.stored(:local, drawings_key)
  (saved, word, tab.count(css(".preview")), can_press(tab, "Undo"), can_press(tab, "Redo"))
}

test "after any work, and wherever the focus is, the keys do just what Undo and Redo do" {
  set_time_limit(120s)
  (by_key, by_button) = (open_page(browser: "keys"), open_page(browser: "buttons"))
  for tab in [by_key, by_button] { tab.click("Draw your own") }
  var rng = random.new(each(1, 2, 3))
  for _ in 0..8 {
    for _ in 0..=rng.below(3) {
      work = Work.all[rng.below(Work.all.size)]
      for tab in [by_key, by_button] { do_work(tab, work) }
    }

    // These runs often go past an end of the history.
    for (button, keys) in [
      ("Undo", "ctrl+z meta+z"),
      ("Redo", "ctrl+shift+z meta+shift+z ctrl+y"),
    ] {
      for _ in 0..rng.below(5) {
        places: List<Text> = [
          "Word",
          star(),
          "Time",
          "Keep sharp, drawing 1",
          "Move drawing 1",
        ].filter(it => by_key.is_visible(it))
        chords = keys.words().list()
        by_key.press_in(places[rng.below(places.size)], chords[rng.below(chords.size)])
        if can_press(by_button, button) { by_button.press_in(role(:button, button), "enter") }
        expect state_of(by_key) == state_of(by_button)
      }
    }
  }
}

test "the keys undo and redo while a row of the list is lifted" {
  tab = open_with_three_strokes()
  tab.press_in("Move drawing 1", "space")
  press_all(tab, "ctrl+z ctrl+z ctrl+y")
  expect ink(tab).size == 2
}

fn repeat_key(tab: BrowserTab, key: Str, times: Int) {
  for _ in 0..times { tab.key_repeat(key) }
}

fn hold(tab: BrowserTab, key: Str, repeats: Int) {
  tab.key_down(key)
  repeat_key(tab, key, repeats)
  tab.key_up(key)
}

test "holding an arrow is one Undo, and so is each separate press" {
  set_time_limit(120s)
  tab = open_page()
  sketch_three(tab)
  tab.click("Make it rain")
  tab.click("Remove drawing 2")
  tab.click("Edit drawing 1")
  tab.press("s")
  middle = exact_ink(tab)
  for (key, repeats) in [("left", 45), ("right", 85), ("left", 85)] { hold(tab, key, repeats) }
  expect span_of(exact_ink(tab)).left == 0
  tab.click("Undo")
  expect span_of(exact_ink(tab)).right == 16_000
  tab.click("Undo")
  expect span_of(exact_ink(tab)).left == 0
  tab.click("Undo")
  expect exact_ink(tab) == middle and tab.is_visible("2 of 6")
  press_times(tab, "left", 3)
  for left in [3800, 3900, 4000] {
    tab.click("Undo")
    expect span_of(exact_ink(tab)).left == left
  }

  tab.click("Undo")
  expect tab.is_visible("3 of 6")
}

const changing_keys = ["left", "right", "up", "down", "-", "+", "="]

fn note_change(tab: BrowserTab, edit stops: List<Pairs>) {
  if stops.last() != exact_ink(tab) { stops.push(exact_ink(tab)) }
}

test "Undo and Redo stop just where a key was let go, or something else came between" {
  set_time_limit(120s)
  tab = open_blank_drawing()
  tab.click("Heart")
  var stops: List<Pairs> = [[], exact_ink(tab)]
  var rng = random.new(each(1, 2))
  for key in changing_keys[..] + changing_keys {
    tab.key_down(key)
    repeat_key(tab, key, rng.below(6))
    note_change(tab, edit stops)
    if rng.below(2) == 0 {
      others = changing_keys.filter(it => it != key)
      if rng.below(2) == 0 {
        tab.click("Smaller")
      } else {
        tab.press(others[rng.below(others.size)])
      }

      note_change(tab, edit stops)
      repeat_key(tab, key, 3)
      note_change(tab, edit stops)
    }

    tab.key_up(key)
  }

  for stop in reverse stops[..stops.size - 1] {
    tab.press("ctrl+z")
    expect exact_ink(tab) == stop
  }

  for stop in stops[1..] {
    tab.press("ctrl+y")
    expect exact_ink(tab) == stop
  }
}

fn left_side(tab: BrowserTab) -> Int { span_of(exact_ink(tab)).left }

test "Undo keeps the last 200 steps" {
  set_time_limit(240s)
  tab = open_blank_drawing()
  tab.click("Heart")
  expect left_side(tab) == 4427
  for press in 0..205 {
    tab.press(if press % 2 == 0 { "left" } else { "right" })
  }

  press_times(tab, "ctrl+z", 199)
  expect tab.is_enabled("Undo")
  tab.click("Undo")
  expect tab.is_disabled("Undo") and left_side(tab) == 4327
}

test "an Undo in the middle of a hold ends it, and the rest of the hold is a step of its own" {
  tab = open_blank_drawing()
  tab.click("Heart")
  tab.key_down("left")
  repeat_key(tab, "left", 5)
  expect left_side(tab) == 3827
  tab.press("ctrl+z")
  expect left_side(tab) == 4427
  repeat_key(tab, "left", 5)
  expect left_side(tab) == 3927
  tab.key_up("left")
  tab.click("Undo")
  expect left_side(tab) == 4427
  tab.click("Undo")
  expect ink(tab).is_empty()
}
