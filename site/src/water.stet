// A picture of the water. This module and what it calls run as Wasm, for speed.
import ./light
import ./rings { Ring }
import ./waves { Columns, Surface }

// These set how high a ridge has to be to shine at its brightest, where a grown ring is 1 high.
// Even in the thinnest shower it's this much, so that a lone ring shines only faintly.
const least_full_height = 1.6

// Each expected ring adds less than its own height, so that a line still shines where some of its
// rings are a little off.
const height_per_ring = 0.66

// With the lamp right down, a ridge has to be this many times as high.
const dimming = 1.8

// Gives four bytes for each pixel: red, green, blue and opacity. `expected_rings` is how many
// should line up. It sets the exposure, so that a thin shower still shines. `lamp` is from 0 to 1,
// and is the same all over the water. When it's low, only the highest ridges catch it.
export fn picture(on_water: [Ring], columns: Columns, expected_rings: F64, lamp: F64) -> List<u8> {
  var surface = Surface(columns)
  surface.show(on_water)
  full_height = least_full_height + height_per_ring * expected_rings
  light.shade(surface, full_height * (dimming - (dimming - 1.0) * lamp))
}
