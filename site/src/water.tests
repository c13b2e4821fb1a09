// Nothing shows that no ring made.
import ./painter
import ./pond { Point }
import ./waves { scattered, surface_with }

test "still water is one smooth fade from top to bottom, whatever the light" {
  set_time_limit(120s)
  columns = each(painter.sizes)
  pixels = picture([], columns, 0.0, 1.0)
  expect pixels == picture([], columns, 9.0, 0.0)
  row_size = 4 * columns
  for at in 0..pixels.size {
    expect pixels[at] == pixels[at - at % row_size + at % 4]
    if at >= row_size { expect 0 <= Int(pixels[at - row_size]) - pixels[at] <= 1 }
  }
}

test "away from a ring and its glow, the water is still" (ring: Ring) {
  still = picture([], 160, 0.0, 1.0)

  // Eight rings on one another shine as brightly as anything can.
  pixels = picture(List.filled(8, ring), 160, 0.0, 1.0)
  for at in 0..pixels.size {
    place = Point { x: at / 4 % 160 * 100 + 50, y: at / 4 / 160 * 100 + 50 }
    if (place.distance_to(ring.center) - F64(ring.radius)).abs() > 1000.0 {
      expect (Int(pixels[at]) - still[at]).abs() <= 1
    }
  }
}

test "a ring looks the same wherever it is, but for the fade behind it" {
  still = picture([], 640, 0.0, 1.0)
  here = picture([Ring { center: Point { x: 1500, y: 1500 }, radius: 1000 }], 640, 3.0, 1.0)
  expect here.count(level => level > 95 and level < 255) > 100

  // These are in pixels, of 25 units each.
  (right, down) = (each(0, 257, 520), each(0, 133, 280))
  center = Point { x: 1500 + 25 * right, y: 1500 + 25 * down }
  there = picture([Ring { center, radius: 1000 }], 640, 3.0, 1.0)
  for row in 0..120 {
    for at in 4 * 640 * row..4 * (640 * row + 120) {
      moved = at + 4 * (640 * down + right)
      expect ((Int(there[moved]) - still[moved]) - (Int(here[at]) - still[at])).abs() <= 2
    }
  }
}

// The most red, of which unlit water has little.
fn brightest(count: Size, expected_rings: F64, lamp: F64) -> Int {
  ring = Ring { center: Point { x: 8000, y: 5000 }, radius: 2000 }
  var red = 0
  for pixel in picture(List.filled(count, ring), 512, expected_rings, lamp).chunks(4) {
    red = max(red, pixel[0])
  }

  red
}

test "rings shine where enough of them line up, and the lamp is up" {
  expect brightest(8, 8.0, 1.0) == 255 and brightest(3, 2.0, 1.0) == 255
  expect brightest(1, 8.0, 1.0) < 40 and brightest(3, 8.0, 1.0) < 40
  expect brightest(5, 8.0, 0.0) < 50 and brightest(5, 8.0, 1.0) > 120
}

test "the picture is the lit surface of all the rings, with nothing added" {
  on_water = scattered(3000)
  expect picture(on_water, 160, 0.0, 1.0) == light.shade(surface_with(on_water, 160), 1.6)
}
