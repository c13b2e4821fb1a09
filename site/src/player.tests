// What's on the canvas, against the drops that are allowed.
import random
import test_tabs { BrowserTab, css }
import ./helpers {
  brightness, draw, figures, open_page, open_with, rain_and_hold, row_drops, settle,
}
import ./pond { Point, Sketch }
import ./rings { Drop, Ring }
import ./sketches { at }
import ./water
import ./waves { Columns }

with test_tabs

fn columns_of(tab: BrowserTab) -> Columns {
  width = tab.attribute(css("canvas"), "width") else ""
  Columns.of(width.to_int() else 0) else panic("the canvas hasn't been painted")
}

// Compares the canvas with a picture of just these rings, at some places.
fn expect_water(tab: BrowserTab, shown: [Ring], expected_rings: F64, lamp: F64, places: [Point]) {
  columns = columns_of(tab)
  pixels = water.picture(shown, columns, expected_rings, lamp)
  scale = tab.bounding_box(css("canvas")).width / F64(columns)
  for place in places {
    (x, y) = (min(place.x, 15_999) * columns / 16_000, min(place.y, 9999) * columns / 16_000)
    color = tab.color_at(css("canvas"), (F64(x) + 0.5) * scale, (F64(y) + 0.5) * scale)
    expect [color.r, color.g, color.b, color.a][..]
      == pixels[4 * (y * columns + x)..][..4].map(level => Int(level))
  }
}

// A few places on each ring, and some from all over the water.
fn places_on(shown: [Ring]) -> List<Point> {
  var places = List.filled_by(40, i => Point { x: 200 + 400 * i, y: 3820 * i % 10_000 })
  for ring in shown {
    for angle in [0.5, 2.0, 3.5, 5.0] {
      if ring.center.moved(F64(ring.radius), angle) is some(place) { places.push(place) }
    }
  }

  places
}

fn plain_rings(drops: [Drop], time: Int) -> List<Ring> {
  drops
    .filter(drop => 0 <= time - drop.lands_at < 4200)
    .map(drop => { Ring { center: drop.place, radius: time - drop.lands_at } })
}

const zigzag: Sketch = [List.filled_by(9, i => at(2000 + 12_000 * (i % 2), 1000 + 1000 * i))]

test "the water has the rings of the plan's first drops, as many as are allowed, and no others" {
  set_time_limit(120s)
  planned = planner.plan([zigzag])
  drops = planned.picks.map(pick => pick.drop)
  tab = open_with([zigzag])
  for allowed in [1, 2, 30, 1000, drops.size] {
    tab.type("Drops allowed", "{allowed}")
    settle()
    expect figures(tab)[0] == allowed.with_commas()
    layers = planned.picks[..allowed].sum(pick => pick.marks.size)

    // A slip would most likely add or lose the drops that are next to the limit.
    near_limit = drops[max(allowed - 3, 0)..min(allowed + 5, drops.size)]
    expect_water(
      tab,
      plain_rings(drops[..allowed], 3600),
      F64(layers) / F64(planned.mark_counts.sum()),
      1.0,
      places_on(plain_rings(near_limit, 3600)),
    )
  }
}

const dots: Sketch = [[at(1000, 5000)], [at(8000, 5000)], [at(15_000, 5000)]]

test "the rings on the canvas spread at the one speed, before and after their picture" {
  drops = planner.plan([dots]).picks[..3].map(pick => pick.drop)
  tab = open_with([dots])
  tab.type("Drops allowed", "3")
  tab.click("Slow and light each picture")
  for (position, time) in [(3060, 3060), (4560, 3600), (6060, 4140), (7920, 6000)] {
    tab.type("Time", "{position}")
    settle()
    shown = plain_rings(drops, time)
    expect not shown.is_empty()
    expect_water(tab, shown, 1.0, 1.0, places_on(shown))
  }
}

test "nothing else is drawn anywhere on the canvas" {
  set_time_limit(120s)
  drops = planner.plan([dots]).picks[..3].map(pick => pick.drop)
  tab = open_with([dots])
  tab.type("Drops allowed", "3")
  settle()

  // That's every tenth pixel, across and down.
  grid = List.filled_by(64 * 40, i => at(100 + 250 * (i % 64), 100 + 250 * (i / 64)))
  expect_water(tab, plain_rings(drops, 3600), 1.0, 1.0, grid)
  expect columns_of(tab) == 640 and tab.count(css(".puddle > *")) == 1
}

test "the limit holds for all the drawings together, and outlasts a change to them" {
  tab = open_page()
  draw(tab, (2000, 2000), (9000, 2000))
  rain_and_hold(tab, 1)
  tab.type("Drops allowed", "4")
  draw(tab, (2000, 8000), (9000, 8000))
  rain_and_hold(tab, 2)
  shares = row_drops(tab)
  expect figures(tab)[0] == "4" and shares.size == 2 and shares.sum() == 4
}

test "the rings are gone from the canvas while someone sketches" {
  tab = open_page()
  tab.click("Hold picture 1")
  settle()
  draw(tab, (200, 1000), (15_800, 1000))
  settle()
  expect_water(tab, [], 0.0, 0.0, places_on([]) + List.filled_by(20, i => at(400 + 800 * i, 1000)))
}

const upright: Sketch = [[at(12_000, 3000), at(12_000, 7000)]]

// A square that's been colored in, as the pupil of an eye might be.
fn blot(strokes: Size, side: Int) -> Sketch {
  var rng = random.new(5)
  [List.filled_by(strokes, _ => at(3000 + rng.below(side), 4000 + rng.below(side)))]
}

fn brightness_of_upright(tab: BrowserTab) -> Int {
  tab.click("Hold picture 1")
  settle()
  brightness(tab, (12_000, 3000), (12_000, 7000))
}

test "a blot in one drawing doesn't put out the line in another" {
  expect brightness_of_upright(open_with([upright, blot(300, 600)])) > 200
}

// The fewest drops that put this many rings on every one of the plan's first marks.
fn drops_for_coats(planned: Plan, mark_count: Size, coats: Int) -> Int {
  var depths = List.filled(planned.mark_counts.sum(), 0)
  for at, pick in planned.picks {
    for mark in pick.marks { depths[mark] += 1 }
    if depths[..mark_count].all(depth => depth >= coats) { return at + 1 }
  }

  panic("the plan should have that many coats")
}

test "a covered line shines, whatever else is drawn and however few drops are allowed" {
  set_time_limit(120s)
  other = each(dots, blot(300, 300), blot(300, 1000))
  sketches: List<Sketch> = if each(true, false) { [upright, other] } else { [upright + other] }
  planned = planner.plan(sketches)
  tab = open_with(sketches)
  for coats in [2, 5, 8] {
    // The upright has the first 81 marks.
    tab.type("Drops allowed", "{drops_for_coats(planned, 81, coats)}")
    expect brightness_of_upright(tab) > 120
  }
}
