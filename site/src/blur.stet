// A quick blur, for the glow round a shining ridge.

// Smears each value over about a hundredth of the picture's width.
pub simd fn blurred(values: [F32], columns: Size, rows: Size) -> List<F32> {
  var smeared = List.filled(values.size, F32(0.0))
  for row in 0..rows {
    smear_across(values[row * columns..][..columns], edit smeared[row * columns..][..columns])
  }

  weight = min(150.0 / F32(columns), 1.0)
  var trail = List.filled(columns, F32(0.0))
  for row in 0..rows {
    follow(edit trail, edit smeared[row * columns..][..columns], weight)
  }

  for row in reverse 0..rows {
    follow(edit trail, edit smeared[row * columns..][..columns], weight)
  }

  smeared
}

// Adds up shifted copies of the line, with the most weight on the nearest.
inline fn smear_across(line: [F32], edit smeared: [F32]) {
  step = max(line.size / 330, 1)
  for tap in -5..=5 {
    weight = F32(6 - tap.abs()) / 36.0
    shift = min(tap.abs() * step, line.size)
    from = line[if tap > 0 { shift } else { 0 }..][..line.size - shift]
    edit to = smeared[if tap > 0 { 0 } else { shift }..][..from.size]
    for i, value in from { to[i] += weight * value }
  }
}

// Moves a running average toward a line, and leaves the average in that line. The tiny constant
// keeps it from decaying into the subnormal numbers, which are very slow.
inline fn follow(edit trail: [F32], edit line: [F32], weight: F32) {
  for i in 0..trail.size {
    trail[i] += weight * (line[i] - trail[i]) + 1e-9
    line[i] = trail[i]
  }
}

test "a spot spreads evenly, and keeps its total" {
  var spot = List.filled(400 * 101, F32(0.0))
  spot[50 * 400 + 200] = 1.0
  glow = blurred(spot, 400, 101)
  at = 50 * 400 + 200
  expect glow[at] < 0.1 and glow.max() == glow[at]
  expect F64(glow[at - 3]).is_near(F64(glow[at + 3]), 1e-6)
  expect F64(glow[at - 3 * 400]).is_near(F64(glow[at + 3 * 400]), 1e-6)
  expect glow.sum(value => F64(value)).is_near(1.0, 0.01)
}
