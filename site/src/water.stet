// A picture of the water. This module and what it calls run as Wasm, for speed.
import ./light
import ./rings { Ring }
import ./waves { Columns, Surface }

// Gives four bytes for each pixel: red, green, blue and opacity. `expected_rings` is how many
// should line up. It sets the exposure, so that a thin shower still shines. `lamp` is from 0
// to 1, and is the same all over the water. When it's low, only the highest ridges catch it.
export fn picture(on_water: [Ring], columns: Columns, expected_rings: F64, lamp: F64) -> List<u8> {
  var surface = Surface(columns)
  surface.show(on_water)
  light.shade(surface, (1.6 + 0.66 * expected_rings) * (1.8 - 0.8 * lamp))
}
