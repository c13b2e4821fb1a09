import ./blur { plain_blur }
import ./painter
import ./pond { Point }
import ./rings { Ring }
import ./waves { Columns, scattered, surface_with }

// The red, green and blue of every pixel, one at a time and in full precision.
fn plain_shade(surface: Surface, full_height: F64) -> List<(F64, F64, F64)> {
  (columns, rows) = (surface.columns, surface.rows)
  heights = surface.heights.map(height => F64(height))
  shines = heights.map(height => {
    share = ((height / full_height - 0.45) / 0.55).clamp(0.0, 1.0)
    3.0 * share * share - 2.0 * share * share * share
  })

  glows = plain_blur(shines, columns, rows)
  List.filled_by(heights.size, at => {
    row = at / columns
    above = heights[if row == 0 { at } else { at - columns }]
    below = heights[if row == rows - 1 { at } else { at + columns }]
    ripple = heights[at] + (below - above) * F64(columns) / 1000.0
    mirrored = 1.05 - 0.45 * F64(row) / F64(rows) + 0.3 * ripple / (1.0 + 0.28 * ripple.abs())
    (
      1.0 + 20.0 * mirrored + 210.0 * shines[at] + 420.0 * glows[at],
      6.0 + 52.0 * mirrored + 130.0 * shines[at] + 250.0 * glows[at],
      13.0 + 70.0 * mirrored + 50.0 * shines[at] + 70.0 * glows[at],
    )
  })
}

// A level is rounded down, and may fall on either side of a whole number that it's very close to.
fn is_level(byte: u8, exact: F64) -> Bool { -0.01 < exact.clamp(0.0, 255.0) - F64(byte) < 1.01 }

fn expect_plain_shade(on_water: [Ring], columns: Columns, full_height: F64) {
  surface = surface_with(on_water, columns)
  pixels = shade(surface, full_height)
  expect pixels.size == 4 * surface.heights.size
  for at, (red, green, blue) in plain_shade(surface, full_height) {
    expect is_level(pixels[4 * at], red) and is_level(pixels[4 * at + 1], green)
    expect is_level(pixels[4 * at + 2], blue) and pixels[4 * at + 3] == 255
  }
}

test "every pixel's color comes from the heights alone" (on_water: List<Ring>, height: u8) {
  expect_plain_shade(on_water, 64, 0.5 + F64(height) / 20.0)
}

test "that holds at each size that's painted, for rings that pile up or go over the edges" {
  set_time_limit(120s)
  ridge = List.filled_by(9, i => Ring {
    center: Point { x: 8000, y: 5000 - 300 * i },
    radius: 400 + 300 * i,
  })

  expect_plain_shade(ridge + scattered(30), each(painter.sizes), 3.0)
}
