// The limit on drops, and the figures that go with it.
import random
import test_tabs { BrowserTab, css }
import ./helpers {
  click_and_settle, draw, drawings_key, figures, limit_key, open_page, open_with,
  save_before_pieces, settle, visit,
}
import ./lettering
import ./packing
import ./planner
import ./pond { Point, Sketch }
import ./rings { Drop }

with test_tabs

fn falling(tab: BrowserTab) -> Int {
  figures(tab)[0].replace(",", "").to_int() else panic("that's no number")
}

fn add_word(tab: BrowserTab, word: Str) {
  tab.click(if tab.is_visible("Draw your own") { "Draw your own" } else { "Add a drawing" })
  tab.type("Word", word)
  click_and_settle(tab, "Make it rain")
}

fn reload(tab: BrowserTab) {
  tab.reload()
  settle()
}

test "the top of the slider is a real limit, which only the switch lifts" {
  set_time_limit(120s)
  tab = open_page()
  add_word(tab, "I")
  expect falling(tab) == 67 and tab.is_checked("No limit") and tab.texts(css(".allowed")) == ["All"]
  tab.type("Drops allowed", "50")
  tab.type("Drops allowed", "67")
  add_word(tab, "BIRTHDAY")
  expect falling(tab) == 67 and not tab.is_checked("No limit")
  tab.click("No limit")
  expect falling(tab) == 717 and tab.is_checked("No limit")
  tab.click("No limit")
  add_word(tab, "LOVE")
  expect falling(tab) == 717
}

test "a limit keeps its number when fewer drops are needed, and after a reload" {
  set_time_limit(120s)
  tab = open_page()
  add_word(tab, "I")
  add_word(tab, "BIRTHDAY")
  tab.type("Drops allowed", "400")
  reload(tab)
  expect falling(tab) == 400
  click_and_settle(tab, "Remove drawing 2")
  expect tab.texts(css(".allowed")) == ["400"] and falling(tab) == 67
  expect tab.texts(css(".weather p")) == ["Only 67 drops needed"]
  click_and_settle(tab, "Undo")
  expect falling(tab) == 400 and tab.value("Drops allowed") == "400"
  expect tab.texts(css(".weather p")).is_empty()
  reload(tab)
  expect falling(tab) == 400 and tab.value("Drops allowed") == "400"
  expect not tab.is_checked("No limit")
  tab.click("No limit")
  reload(tab)
  expect falling(tab) == 717
}

test "a limit that's tried on the sample doesn't stay on for one's own drawing" {
  tab = open_page()
  tab.type("Drops allowed", "30")
  expect falling(tab) == 30
  add_word(tab, "BIRTHDAY")
  expect falling(tab) == 645 and tab.is_checked("No limit")
}

test "a link opens with no limit, and one that's set there leaves one's own alone" {
  set_time_limit(120s)
  link = "/#{packing.pack([lettering.write("LOVE")])}"
  tab = open_page()
  add_word(tab, "I")
  tab.type("Drops allowed", "20")
  visit(tab, link)
  expect falling(tab) == 566
  tab.type("Drops allowed", "100")
  expect falling(tab) == 100
  click_and_settle(tab, "Back to your drawings")
  expect falling(tab) == 20
  reload(tab)
  expect falling(tab) == 20
  visit(tab, link)
  expect falling(tab) == 566
}

fn open_with_dot() -> BrowserTab {
  tab = open_page()
  draw(tab, (8000, 5000), (8000, 5000))
  click_and_settle(tab, "Make it rain")
  tab
}

test "two tabs share the limit that was set last, and it costs neither its Undo" {
  set_time_limit(120s)
  first = open_with_dot()
  second = open_page()
  first.type("Drops allowed", "3")
  second.type("Drops allowed", "5")
  settle()
  expect falling(first) == 5 and first.is_enabled("Undo")
  reload(first)
  expect falling(first) == 5
}

test "a tab that missed another's limit saves over it only when a limit is set there" {
  tab = open_with_dot()
  tab.type("Drops allowed", "3")
  tab.store(:local, limit_key, "5", is_heard: false)
  is_set = each(true, false)
  if is_set { tab.type("Drops allowed", "4") } else { draw(tab, (2000, 5000), (2000, 5000)) }
  reload(tab)
  expect falling(tab) == if is_set { 4 } else { 5 }
}

test "a saved limit that can't be read is no limit, and the drawings are unharmed" {
  set_time_limit(120s)
  tab = open_with_dot()
  drawings = tab.stored(:local, drawings_key)
  for damaged in ["", "three", "0", "-3", "2.5", "[3]", "99999999999999999999"] {
    tab.store(:local, limit_key, damaged)
    reload(tab)
    expect falling(tab) == 8 and tab.is_checked("No limit")
  }

  tab.type("Drops allowed", "3")
  reload(tab)
  expect falling(tab) == 3 and tab.stored(:local, drawings_key) == drawings
}

test "a limit that can't be saved still holds, and the page says that it isn't saved" {
  tab = open_with_dot()
  tab.set_storage_full(true)
  tab.type("Drops allowed", "3")
  expect falling(tab) == 3 and tab.is_visible("Your changes couldn't be saved on this device.")
  draw(tab, (2000, 5000), (2000, 5000))
  click_and_settle(tab, "Make it rain")
  expect falling(tab) == 3

  // Once there's room, the last one to be set is saved, even over another tab's.
  tab.set_storage_full(false)
  tab.store(:local, limit_key, "5")
  tab.type("Drops allowed", "4")
  reload(tab)
  expect falling(tab) == 4
}

test "while drops are being timed, the switch can't set a limit, but can lift one" {
  tab = open_with_dot()
  is_limited = each(true, false)
  if is_limited { tab.type("Drops allowed", "3") }
  draw(tab, (2000, 5000), (2000, 5000))
  tab.click("Make it rain")
  expect tab.is_visible("Timing drops…") and tab.texts(css(".weather p")).is_empty()
  expect tab.is_enabled("No limit") == is_limited
  if is_limited { tab.click("No limit") }
  settle()
  expect falling(tab) == 16
}

test "the switch stays put when the note beside it goes, even if the list fills the panel" {
  tab = open_page()
  save_before_pieces(tab, List.filled(6, zigzag(1)))
  tab.store(:local, limit_key, "3000")
  reload(tab)
  before = tab.bounding_box("No limit")
  expect tab.is_visible("Only {falling(tab).with_commas()} drops needed") and falling(tab) > 1000
  tab.click("No limit")
  expect tab.bounding_box("No limit") == before
}

test "a link carries no limit, and even one to the sample doesn't share the sample's" {
  set_time_limit(120s)
  tab = open_page()
  tab.type("Drops allowed", "30")
  visit(tab, "/#damaged")
  expect falling(tab) == 30
  tab.click("Copy link")
  visit(tab, "/#{(tab.copied() else "").cut('#').1 else ""}")
  expect falling(tab) == 1549
  tab.type("Drops allowed", "40")
  tab.back()
  settle()
  expect falling(tab) == 1549
}

type Step =
  | slide
  | slide_to_top
  | flip_switch
  | add_dot
  | remove
  | undo
  | reload
  | open_link
  | leave_link

// The limits that the person has chosen, and how many drops the shower on the page could use.
data Model { own: Int? = none, guest: Int? = none, is_guest: Bool = true, needed: Int = 1549 }

fn Model.limit(self) -> Int? {
  if @is_guest { @guest } else { @own }
}

fn Model.choose(edit self, limit: Int?) {
  if @is_guest { @guest = limit } else { @own = limit }
}

// Every drawing but the sample's is one dot, which needs eight drops.
fn Model.note_shower(edit self, tab: BrowserTab) {
  @is_guest = tab.is_visible("Hidden in this shower")
  @needed = if @is_guest and not is_on_link(tab) { 1549 } else { 8 * tab.count(css(".preview")) }
}

fn is_on_link(tab: BrowserTab) -> Bool { tab.address().starts_with("/#AA") }

// `number` differs from one step to the next.
fn take_step(tab: BrowserTab, step: Step, number: pond.Y, edit model: Model) {
  drawings = tab.count(css(".preview"))
  match step {
    :slide => {
      tab.type("Drops allowed", "1")
      tab.type("Drops allowed", "{model.needed - 1 - number % 7}")
      model.choose(model.needed - 1 - number % 7)
    }
    :slide_to_top => {
      tab.type("Drops allowed", "1")
      tab.press_in("Drops allowed", "end")
      model.choose(model.needed)
    }
    :flip_switch => {
      expect tab.is_checked("No limit") == (model.limit() is none)
      tab.click("No limit")
      model.choose(if model.limit() is none { model.needed } else { none })
    }
    :add_dot => if drawings < 6 {
      if is_on_link(tab) { tab.press("n") }
      draw(tab, (8000, 5000), (8000, 5000))
      tab.click("Make it rain")
    }
    :remove => if not model.is_guest and drawings > 1 { tab.click("Remove drawing 1") }
    :undo => if drawings > 1 and tab.is_enabled("Undo") {
      tab.click("Undo")
      if tab.is_visible("Make it rain") { tab.click("Make it rain") }
    }
    :reload => {
      tab.reload()
      model.guest = none
    }
    :open_link => {
      tab.visit("/#{packing.pack(List.filled(1 + number % 3, [[Point { x: 8000, y: number }]]))}")
      model.guest = none
    }
    :leave_link => if is_on_link(tab) {
      tab.visit(if number % 2 == 0 { "/#" } else { "/#damaged" })
      model.guest = none
    }
  }
}

test "whatever is done, as many drops fall as were last chosen for that shower" {
  set_time_limit(240s)
  var steps = List.filled(3, Step.all).flat_map(round => round)
  var rng = random.new(each(1, 2, 3))
  rng.shuffle(edit steps)
  tab = open_page()
  var model = Model {}
  for number, step in steps {
    take_step(tab, step, number, edit model)
    settle()
    model.note_shower(tab)
    expected = min(model.limit() else model.needed, model.needed)
    expect falling(tab) == expected and tab.value("Drops allowed") == "{expected}"
    if model.limit() is some(limit) { expect tab.texts(css(".allowed")) == [limit.with_commas()] }
  }
}

const too_much_line = "There's too much line to measure. Simpler drawings come out better."

// Straight lines that go back and forth across the pond, from near its top to near its bottom.
fn zigzag(lines: Size) -> Sketch {
  [List.filled_by(lines + 1, i => Point { x: 1000 + 14_000 * (i % 2), y: 500 + 9000 * i / lines })]
}

test "six scribbles that fill the pond get no percentage, and the page says why" {
  set_time_limit(120s)
  tab = open_with(List.filled(6, zigzag(40)))
  expect falling(tab) == 3000 and not tab.has_text(css(".weather"), "%")
  expect tab.is_visible(too_much_line)
}

test "six words are still measured" {
  set_time_limit(120s)
  words = ["HAPPY", "BIRTHDAY", "DEAR", "GRANDMA", "LOVE", "SAM"]
  tab = open_with(words.map(word => lettering.write(word)))
  expect figures(tab)[..2] == ["3,000", "100%"] and not tab.is_visible(too_much_line)
}

// The share of some zigzags that has a ring along it, by plain geometry that uses no marks. Their
// lines are equally long, so each is tried at the same number of places.
fn true_percent(zigzags: [Sketch], drops: [Drop]) -> Int {
  var drawn = 0, places = 0
  for picture, sketch in zigzags {
    for i in 1..sketch[0].size {
      (from, to) = (sketch[0][i - 1], sketch[0][i])
      (dx, dy) = (F64(to.x - from.x) / 97.0, F64(to.y - from.y) / 97.0)
      for step in 0..97 {
        place = pond.nearest_point(F64(from.x) + dx * F64(step), F64(from.y) + dy * F64(step))
        if drops.any(drop => lies_along(drop, 3600 + 3900 * picture, place, dx, dy)) { drawn += 1 }
        places += 1
      }
    }
  }

  100 * drawn / places
}

fn lies_along(drop: Drop, time: Int, place: Point, dx: F64, dy: F64) -> Bool {
  radius = F64(time - drop.lands_at)
  (x, y) = (F64(place.x - drop.place.x), F64(place.y - drop.place.y))
  0.0 < radius < 4200.0
    and (x.hypot(y) - radius).abs() <= 20.0
    and (x * dx + y * dy).abs() <= 0.3 * radius * dx.hypot(dy)
}

test "a percentage is true of the line itself, and is given unless there's too much of that" {
  set_time_limit(120s)

  // Twenty-one of these lines are just under the most that's measured closely.
  (count, lines) = each((1, 3), (3, 7), (2, 11), (1, 60), (4, 30))
  sketches = List.filled(count, zigzag(lines))
  drops = planner.plan(sketches).picks.map(pick => pick.drop)
  tab = open_with(sketches)
  for allowed in [drops.size / 20, drops.size / 5, drops.size] {
    tab.type("Drops allowed", "{allowed}")
    percents = figures(tab).filter_map(figure => (try figure.strip_suffix("%")).to_int())
    for percent in percents {
      expect (percent - true_percent(sketches, drops[..allowed])).abs() <= 2
    }

    expect percents.is_empty() == tab.is_visible(too_much_line)
    if count * lines <= 21 { expect percents.size == 1 }
  }
}
