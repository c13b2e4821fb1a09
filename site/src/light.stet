// Colors the water from its height alone. Slopes mirror a lighter or darker part of the evening
// sky, and ridges that stand high enough catch the light of a street lamp.
import ./blur { blurred }
import ./waves { Surface }

// `full_height` is how high a ridge has to be to shine at its brightest.
pub simd fn shade(surface: Surface, full_height: F64) -> List<u8> {
  (columns, rows) = (surface.columns, surface.rows)
  shines = shines_of(surface.heights, F32(full_height))
  glows = blurred(shines, columns, rows)
  slope_gain = F32(columns) / 1000.0
  var pixels = List.filled(4 * columns * rows, u8(0))
  var colors = List.filled(columns, u32(0))
  for row in 0..rows {
    here = surface.heights[row * columns..][..columns]
    above = surface.heights[max(row - 1, 0) * columns..][..columns]
    below = surface.heights[min(row + 1, rows - 1) * columns..][..columns]
    shine = shines[row * columns..][..columns]
    glow = glows[row * columns..][..columns]
    sky = 1.05 - 0.45 * F32(row) / F32(rows)
    for i in 0..columns {
      ripple = here[i] + slope_gain * (below[i] - above[i])
      colors[i] = color(sky + softened(ripple), shine[i], glow[i])
    }

    edit bytes = pixels[4 * row * columns..][..4 * columns]
    for i in 0..columns { bytes.store_le32(4 * i, colors[i]) }
  }

  pixels
}

// This lets a lone ring show clearly without a crowd of them being harsh.
inline fn softened(ripple: F32) -> F32 { 0.3 * ripple / (1.0 + 0.28 * ripple.abs()) }

inline fn color(mirrored: F32, shine: F32, glow: F32) -> u32 {
  red = byte(1.0 + 20.0 * mirrored + 210.0 * shine + 420.0 * glow)
  green = byte(6.0 + 52.0 * mirrored + 130.0 * shine + 250.0 * glow)
  blue = byte(13.0 + 70.0 * mirrored + 50.0 * shine + 70.0 * glow)
  red | (green << 8) | (blue << 16) | (255 << 24)
}

inline fn byte(level: F32) -> u32 { u32(level.to_int_clamped(0, 255)) }

// Lone rings and chance crossings are too low to shine much.
simd fn shines_of(heights: [F32], full_height: F32) -> List<F32> {
  gain = 1.0 / (0.55 * full_height)
  var shines = List.filled(heights.size, F32(0.0))
  for i, height in heights {
    share = ((height - 0.45 * full_height) * gain).clamp(0.0, 1.0)
    shines[i] = share * share * (3.0 - 2.0 * share)
  }

  shines
}
