import test_tabs { BrowserTab, css, role, wait }
import ./helpers {
  draw, drawings_key, ink, open_blank_drawing, open_page, previews, row_drops, save_before_pieces,
  settle, shines,
}
import ./lettering
import ./pond { Point, Sketch }

with test_tabs

const copied_notice = "Link copied. Whoever opens it will see these drawings in the rain."

fn link_to_a_line() -> Text {
  "/#{packing.pack([[[Point { x: 4000, y: 2000 }, Point { x: 4000, y: 8000 }]]])}"
}

test "a copied link holds the drawings that are in the shower" {
  tab = open_page()
  draw(tab, (4000, 2000), (4000, 8000))
  expect tab.is_disabled("Copy link")
  tab.click("Make it rain")
  tab.click("Copy link")
  expect (tab.copied() else "").ends_with(link_to_a_line())
  expect tab.is_visible(copied_notice) and not tab.is_visible(role(:dialog))
}

type RefusingCopier {}

RefusingCopier is Copier {
  fn write(self, _text: Str) -> Copier.write { :refused }
}

test "a link that can't be copied is shown instead" with Copier = RefusingCopier {} {
  tab = open_page()
  draw(tab, (4000, 2000), (4000, 8000))
  tab.click("Make it rain")
  tab.click("Copy link")
  expect tab.is_visible(role(:dialog)) and not tab.is_visible(copied_notice)
  link = tab.value("This browser wouldn't copy the link, so here it is.")
  expect link.starts_with("http") and link.ends_with(link_to_a_line())
  if each(true, false) { tab.click("Done") } else { tab.press("escape") }
  settle()
  expect not tab.is_visible(role(:dialog))
  tab.click("Copy link")
  expect tab.is_visible(role(:dialog))
}

test "the keys undo and redo from the link's dialog too" with Copier = RefusingCopier {} {
  tab = open_page()
  draw(tab, (4000, 2000), (4000, 8000))
  tab.click("Make it rain")
  tab.click("Keep sharp, drawing 1")
  tab.click("Copy link")
  for (key, is_sharp) in [("ctrl+z", false), ("ctrl+shift+z", true)] {
    tab.press_in(css("dialog input"), key)
    expect tab.count(css(".sharp :checked")) == if is_sharp { 1 } else { 0 }
  }

  tab.press_in("Done", "n")
  expect tab.count(css(".preview")) == 1
}

test "a link's drawing is a surprise until the rain makes it" {
  tab = open_page(link_to_a_line())
  expect tab.count(css(".preview")) == 1

  // This is where a question mark's dot is.
  expect previews(tab)[0].last() == some([(8, 7), (8, 7)])
  wait(4600ms)
  expect shines(tab, (4000, 2000), (4000, 8000))
  expect previews(tab)[0] == [[(4, 2), (4, 8)]]
}

test "opening a link leaves one's own drawings alone" {
  tab = open_page()
  draw(tab, (9000, 9000), (12_000, 9000))
  tab.visit(link_to_a_line())
  settle()
  tab.click("Back to your drawings")
  tab.reload()
  settle()
  tab.click("Edit drawing 1")
  expect tab.is_visible("1 of 6") and ink(tab) == [[(9, 9), (12, 9)]]
}

test "a tap on a friend's shower only pauses or plays it, even if the finger slips" {
  link = "/#{packing.pack([lettering.write("LOVE")])}"
  tab = open_page(link)
  slip = each(0.0, 30.0)
  for button in ["Play", "Pause"] {
    tab.finger_down(css(".puddle"), 200.0, 100.0)
    tab.finger_move(css(".puddle"), 200.0 + slip, 100.0)
    tab.finger_up()
    settle()
    expect tab.is_visible(button) and tab.address() == link and tab.is_visible("Draw your own")
    expect tab.stored(:local, drawings_key) is none
  }
}

test "a damaged link says so, and the sample plays" {
  link = link_to_a_line()
  tab = open_page(link.first_bytes(link.size - 3))
  expect tab.is_visible("That link is damaged. It may have been cut short.")
  expect tab.count(css(".preview")) == 3 and tab.is_visible("Pause")
}

// Which of the sample's previews show their drawing, in place of a question mark.
fn revealed(tab: BrowserTab) -> List<Int> {
  shown = previews(tab)
  [1, 2, 3].filter(number => shown[number - 1].last() != some([(8, 7), (8, 7)]))
}

test "skipping to the last picture doesn't give away the others" {
  tab = open_page()
  tab.click("Hold picture 3")
  expect revealed(tab) == [3]
}

test "a drawing is revealed just when the rain has been seen to make it" {
  set_time_limit(120s)
  moments = [4560, 10_380, 16_200]
  tab = open_page()
  if each(true, false) { tab.click("Slow and light each picture") }
  var seen = Set<Int>()
  for picture in each([1, 2, 3], [3, 1, 2], [2, 3, 1]) {
    for offset in [1000, -1000] {
      tab.type("Time", "{moments[picture - 1] + offset}")
      expect revealed(tab) == [1, 2, 3].filter(number => seen.has(number))
    }

    // Each is reached in a different way.
    match picture {
      1 => tab.type("Time", "{moments[0] - 100}")
      2 => {
        tab.click("Play")
        wait(1600ms)
      }
      else => tab.click("Show drawing 3")
    }

    seen.add(picture)
    expect revealed(tab) == [1, 2, 3].filter(number => seen.has(number))
  }
}

test "going back from a link goes back to one's own drawings" {
  tab = open_page()
  draw(tab, (9000, 9000), (12_000, 9000))
  tab.visit(link_to_a_line())
  settle()
  expect tab.is_visible("Hidden in this shower")
  tab.back()
  settle()
  expect tab.is_visible("Your drawings") and ink(tab) == [[(9, 9), (12, 9)]]
}

test "the shower is the one that the address names, however it was reached" {
  set_time_limit(120s)
  tab = open_page()
  if each(true, false) {
    draw(tab, (9000, 9000), (12_000, 9000))
    tab.click("Make it rain")
  }

  two_dots = "/#{packing.pack(List.filled(2, [[Point { x: 4000, y: 2000 }]]))}"
  tab.visit(link_to_a_line())
  settle()
  for step in each("back", "/#cut", two_dots, "{two_dots} back", "/#cut back").split(' ') {
    if step == "back" { tab.back() } else { tab.visit(step) }
    settle()
  }

  shown = tab.texts(css(".gallery"))
  tab.reload()
  settle()
  expect shown == tab.texts(css(".gallery"))
}

const refused_notice = "That link holds too much to rain: more than 5,000 strokes and dots."

fn separate_dots(count: Size) -> Sketch {
  List.filled_by(count, i => [Point { x: 500 + 300 * (i % 50), y: 500 + 180 * (i / 50) }])
}

test "a link of 5,000 dots plays, and with one more it's refused" {
  set_time_limit(120s)
  tab = open_page()
  has_own = each(true, false)
  if has_own {
    draw(tab, (9000, 9000), (12_000, 9000))
    tab.click("Make it rain")
    settle()
  }

  before = tab.texts(css(".gallery"))
  tab.visit("/#{packing.pack([separate_dots(2500), separate_dots(2500)])}")
  settle()
  expect tab.count(css(".moments button")) == 2 and tab.is_visible("Pause")
  expect not tab.is_visible(refused_notice)
  tab.visit("/#{packing.pack([separate_dots(2500), separate_dots(2501)])}")
  settle()
  expect tab.texts(css(".gallery")) == before and tab.is_visible(refused_notice)
  if has_own { expect previews(tab)[0] == [[(9, 9), (12, 9)]] }
}

test "any saved drawings rain, but only up to 5,000 strokes are copied or opened as a link" {
  set_time_limit(120s)
  counts = each("5000", "5001", "833 833 833 833 834 834", "833 833 833 834 834 834")
    .words()
    .list()
    .filter_map(count => count.to_int())
  fits = counts.sum() <= 5000

  // These are dots and dashes by turns, and all in one place, which is quick to plan.
  dash = [Point { x: 4000, y: 2000 }, Point { x: 4060, y: 2000 }]
  sketches: List<Sketch> = counts.map(count => List.filled_by(count, i => dash[..1 + i % 2].list()))
  tab = open_page()
  save_before_pieces(tab, sketches)
  tab.reload()
  settle()
  expect tab.is_visible("{counts.size} of 6") and tab.is_visible("Pause")

  tab.set_clipboard("as it was")
  tab.click("Copy link")
  expect (tab.copied() else "").ends_with(if fits { packing.pack(sketches) } else { "as it was" })
  expect tab.is_visible(copied_notice) == fits and not tab.is_visible(role(:dialog))
  expect tab.is_visible("Nothing was copied. {refused_notice}") != fits

  tab.reload()
  tab.visit("/#{packing.pack(sketches)}")
  settle()
  expect tab.is_visible("Hidden in this shower") == fits and tab.is_visible(refused_notice) != fits
}

test "Undo leaves a link's shower alone, and N puts it away" {
  set_time_limit(120s)
  link = "/#{packing.pack([lettering.write("LOVE")])}"
  tab = open_blank_drawing()
  tab.click("Heart")
  tab.click("Make it rain")
  tab.visit(link)
  settle()
  expect tab.is_disabled("Undo")
  tab.press("ctrl+z")
  settle()
  expect tab.address() == link and row_drops(tab) == [566]
  expect tab.is_visible("Hidden in this shower") and tab.is_visible("Pause")
  tab.press("n")
  settle()
  expect (tab.address().cut('#').1 else "").is_empty()
  expect tab.is_visible("2 of 6") and ink(tab).is_empty()
  tab.reload()
  settle()
  expect tab.is_visible("1 of 6") and row_drops(tab) == [383]
}
