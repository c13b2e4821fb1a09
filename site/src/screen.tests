// What's on the screen where the water is, with all that the style sheet lays over the canvas.
// These start a program, which a plain `stet test` doesn't allow, so test/screen.sh runs them.
import test_tabs { BrowserTab, browser_only, css, wait }
import ./figures { Figure }
import ./helpers { click_times, draw, exact_ink, open_page, rain_and_hold }
import ./planner
import ./pond { Sketch }
import ./rings
import ./shower { Shower }
import ./sketches { sample }
import ./water
import ./waves { Columns }

port Screenshots {
  // The red, green and blue of each pixel, row by row.
  pixels(name: Str) -> List<u8>
}

with test_tabs, Screenshots = process("../../test-helpers/screenshots.mjs")

// There's a window for each of the style sheet's layouts. In these, the water is just as wide as
// it's painted, so the browser doesn't scale it, and the pixels can be compared exactly.
table Layout | window: Int | columns: Columns {
  wide       | 1240        | 896
  narrow     | 664         | 640
  phone      | 536         | 512
}

// The puddle's corners are rounded off by up to this many pixels.
const corner_radius = 24

// The browser smooths the whole of a rounded outline, which can change the outermost pixel.
fn is_on_rim(x: Int, y: Int, columns: Int, rows: Int) -> Bool {
  across = max(corner_radius - min(x, columns - 1 - x), 0)
  down = max(corner_radius - min(y, rows - 1 - y), 0)
  across * across + down * down > (corner_radius - 1).pow(2)
}

fn open_in(layout: Layout) -> BrowserTab {
  tab = open_page()
  tab.resize(layout.window, 1200)
  tab
}

// The water's pixels that differ, on the screen, from a picture of the shower's rings at this time.
fn strays(
  tab: BrowserTab,
  layout: Layout,
  name: Str,
  shower: Shower,
  time: Int,
) -> List<(Int, Int)> {
  tab.screenshot("{name}-{layout.name}")
  seen = Screenshots.pixels("{name}-{layout.name}")
  painted = water.picture(
    rings.rings_at(shower.drops, time),
    layout.columns,
    shower.exposure.expected_rings_at(time),
    1.0,
  )
  box = tab.bounding_box(css(".puddle"))
  (left, top) = (box.x.round().to_int_clamped(), box.y.round().to_int_clamped())
  (columns, rows) = (Int(layout.columns), layout.columns * 10 / 16)
  expect box.width == F64(columns)

  var found = List<(Int, Int)>()
  for y in 0..rows {
    for x in 0..columns {
      color = seen[3 * ((top + y) * layout.window + left + x)..][..3]
      if color != painted[4 * (y * columns + x)..][..3] and not is_on_rim(x, y, columns, rows) {
        found.push((x, y))
      }
    }
  }

  found
}

fn shower_of(sketches: [Sketch]) -> Shower { Shower(planner.plan(sketches), planner.max_drops) }

// Still water is painted at its sharpest after a few frames.
fn sharpen() { wait(3s) }

test "the screen shows nothing on the sample's water but its rings" {
  browser_only()
  set_time_limit(120s)
  layout = each(Layout.all)
  rain = shower_of(sample)
  tab = open_in(layout)
  tab.click("Hold picture 2")
  sharpen()
  expect strays(tab, layout, "held", rain, 7500).size == 0

  // The page's clock stands still until the test waits.
  tab.click("Play")
  tab.hover(css(".puddle"))
  expect strays(tab, layout, "playing", rain, 7500).size == 0
}

test "the screen shows one's own line while sketching, and then only rings" {
  browser_only()
  set_time_limit(120s)
  tab = open_in(:wide)
  draw(tab, (4000, 5000), (12_000, 5000))
  sharpen()
  line = strays(tab, :wide, "sketching", shower_of([]), 0)
  for x in 224..672 { expect line.has((x, 280)) }
  expect line.all(((x, y)) => 221 <= x < 675 and 277 <= y < 283)

  tab.click("Clear")
  tab.click("Heart")
  rain_and_hold(tab, 1)
  sharpen()
  expect strays(tab, :wide, "own", shower_of([Figure.heart.sketch()]), 3600).size == 0
}

test "the screen shows no frame or handle in the rain, and just the rings of what was arranged" {
  browser_only()
  set_time_limit(120s)
  tab = open_in(:wide)
  tab.click("Draw your own")
  tab.click("Heart")
  tab.type("Word", "SAM")
  click_times(tab, "Smaller", 3)
  sharpen()

  // This is the middle of the top left handle, where no line is.
  expect strays(tab, :wide, "arranging", shower_of([]), 0).has((282, 212))
  arranged: Sketch = exact_ink(tab).map(stroke => stroke.map(((x, y)) => pond.Point { x, y }))
  rain_and_hold(tab, 1)
  sharpen()
  expect strays(tab, :wide, "arranged", shower_of([arranged]), 3600).size == 0
}
