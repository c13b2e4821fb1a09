import ./painter

// Rings of all sizes, from all over the water and its edges.
pub fn scattered(count: Size) -> List<Ring> {
  List.filled_by(count, i => {
    center = Point { x: 6113 * i % 16_001, y: 3821 * i % 10_001 }
    Ring { center, radius: (600 + 1733 * i) % 4200 }
  })
}

pub fn surface_with(on_water: [Ring], columns: Columns) -> Surface {
  var surface = Surface(columns)
  surface.show(on_water)
  surface
}

// The height that one ring gives a place, straight from its distance.
fn plain_height(ring: Ring, x: F64, y: F64) -> F64 {
  distance = (x - F64(ring.center.x)).hypot(y - F64(ring.center.y))
  radius = F64(ring.radius)
  youth = max(1.0 - radius / 900.0, 0.0)
  strength(radius) * plain_crest(distance - radius)
    + youth * (radius / 140.0 - 1.0).clamp(0.0, 1.0) * plain_crest(distance - radius + 140.0)
    + youth / 2.0 * (radius / 140.0 - 2.0).clamp(0.0, 1.0) * plain_crest(distance - radius + 280.0)
}

fn plain_crest(offset: F64) -> F64 {
  square = (offset / 122.0).powi(2)
  max(1.0 - square, 0.0).powi(3) * (1.0 - 9.0 * square)
}

fn expect_plain_sum(on_water: [Ring], columns: Columns) {
  pixel = 16_000.0 / F64(columns)
  for i, height in surface_with(on_water, columns).heights {
    (x, y) = ((F64(i % columns) + 0.5) * pixel, (F64(i / columns) + 0.5) * pixel)
    expect F64(height).is_near(on_water.sum(ring => plain_height(ring, x, y)), 0.001)
  }
}

test "every pixel is the sum of the rings, by their distance alone" (a: Ring, b: Ring) {
  expect_plain_sum([a, b], 64)
}

test "that holds on a fine surface too, for rings that are new, old or over the edge" {
  places = [(8000, 5000, 0), (8100, 5000, 333), (0, 0, 900), (15_900, 9000, 3000), (7000, 40, 4199)]
  expect_plain_sum(places.map(((x, y, radius)) => Ring { center: Point { x, y }, radius }), 800)
}

test "that holds at each size that's painted" {
  set_time_limit(120s)
  expect_plain_sum(scattered(6), each(painter.sizes))
}

test "that holds for the heaviest shower, with no ring left out" {
  set_time_limit(120s)
  expect_plain_sum(scattered(3000), 64)
}

test "a ring leaves nothing behind" {
  var surface = surface_with([Ring { center: Point { x: 8000, y: 5000 }, radius: 2000 }], 400)
  expect surface.heights.any(height => height > 0.9)
  surface.show([])
  expect surface.heights.all(height => height == 0.0)
}

test "a ring is strong for as long as a picture could need it, and fades out smoothly" {
  expect strength(0.0).is_near(2.2, 1e-9) and strength(2000.0) == 1.0
  expect strength(3400.0) > 0.8 and strength(4199.0) < 0.001
}
