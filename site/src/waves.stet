// The height of the water, which is the sum of the rings on it.
//
// A ring is a crest with a trough on each side, and is the same all the way round. Where rings are
// jumbled, their crests and troughs cancel. Where they line up, they pile into a ridge. This file
// is never told what was sketched, so that ridge is the only way for a picture to appear.
import ./pond { Point }
import ./rings { Ring }
import ./schedule

// How far a ring's troughs reach on each side of its crest.
const reach = 122.0

// A young ring is followed by smaller ripples, this far apart, until it's `calm_radius` wide.
const wavelength = 140.0
const calm_radius = 900.0

// Pixels are worked out four at a time, which a processor can do in one step.
const block = 4

type Count = Int where 0 <= it <= 4096

// A width like this is a whole number of blocks, and gives a whole number of rows.
pub type Columns = Int where 8 <= it <= 4096 and it % 8 == 0

// A height for each pixel, row by row. A grown ring's crest is 1 high.
pub type Surface {
  pub readonly columns: Columns,
  pub readonly rows: Count,
  pub readonly heights: List<F32>,
}

pub fn Surface.new(columns: Columns) -> Surface {
  rows = columns * pond.height / pond.width
  Surface { columns, rows, heights: List.filled(columns * rows, F32(0.0)) }
}

// Makes the surface show these rings, and nothing else.
pub fn Surface.show(edit self, on_water: [Ring]) {
  @heights.fill(0.0)
  for ring in on_water {
    radius = F64(ring.radius)
    @add_crest(ring.center, radius, strength(radius))
    youth = 1.0 - radius / calm_radius
    for behind in 1..=2 {
      ripple = radius - wavelength * F64(behind)
      if youth > 0.0 and ripple > 0.0 {
        @add_crest(ring.center, ripple, youth * min(ripple / wavelength, 1.0) / F64(behind))
      }
    }
  }
}

// A ring starts tall, holds steady for as long as it could be part of a picture, and then fades.
fn strength(radius: F64) -> F64 {
  fade_from = F64(schedule.widest) - 300.0
  left = ((F64(rings.last_radius) - radius) / (F64(rings.last_radius) - fade_from)).clamp(0.0, 1.0)
  youth = max(1.0 - radius / calm_radius, 0.0)
  (1.0 + 1.2 * youth * youth) * left * left * (3.0 - 2.0 * left)
}

// One crest, measured in pixels.
data Crest { x: F32, y: F32, radius: F32, reach: F32, height: F32 }

// This visits only the blocks that are within reach of the crest, which on most rows are two runs.
simd fn Surface.add_crest(edit self, center: Point, radius: F64, height: F64) {
  scale = F64(@columns) / F64(pond.width)
  crest = Crest {
    x: F32(F64(center.x) * scale - 0.5),
    y: F32(F64(center.y) * scale - 0.5),
    radius: F32(radius * scale),
    reach: F32(reach * scale),
    height: F32(height),
  }

  outer = crest.radius + crest.reach
  inner = max(crest.radius - crest.reach, 0.0)
  blocks = @columns / block
  for row in whole(crest.y - outer, @rows)..whole(crest.y + outer + 1.0, @rows) {
    dy = F32(row) - crest.y
    far = half_chord(outer, dy)
    near = half_chord(inner, dy)
    left_end = whole((crest.x - near) / F32(block) + 1.0, blocks)
    right_start = max(whole((crest.x + near) / F32(block), blocks), left_end)
    edit line = @heights[row * @columns..][..@columns]
    add_run(edit line, crest, dy, whole((crest.x - far) / F32(block), blocks), left_end)
    add_run(edit line, crest, dy, right_start, whole((crest.x + far) / F32(block) + 1.0, blocks))
  }
}

inline fn whole(position: F32, limit: Count) -> Count { position.to_int_clamped(0, limit) }

inline fn half_chord(radius: F32, dy: F32) -> F32 {
  if dy.abs() < radius { (radius * radius - dy * dy).sqrt() } else { 0.0 }
}

inline fn add_run(edit line: [F32], crest: Crest, dy: F32, from: Count, to: Count) {
  steepness = 1.0 / crest.reach
  var dx: [F32; block] = [0.0, 1.0, 2.0, 3.0]
  for lane in 0..block { dx[lane] += F32(from * block) - crest.x }
  for at in from..to {
    edit cells = line[at * block..][..block]
    var sums = [F32(0.0); block]
    for lane in 0..block { sums[lane] = cells[lane] }
    for lane in 0..block {
      distance = (dx[lane] * dx[lane] + dy * dy).sqrt()
      sums[lane] += crest.height * profile((distance - crest.radius) * steepness)
      dx[lane] += F32(block)
    }

    for lane in 0..block { cells[lane] = sums[lane] }
  }
}

// A ring's cross section, which is flat outside -1 to 1. Its troughs hold just as much water as its
// crest.
inline fn profile(offset: F32) -> F32 {
  square = offset * offset
  window = if square < 1.0 { 1.0 - square } else { 0.0 }
  window * window * window * (1.0 - 9.0 * square)
}
