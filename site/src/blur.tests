// The blur, a value at a time and in full precision. It shares no code with the real one.
pub fn plain_blur(values: [F64], columns: Int, rows: Int) -> List<F64> {
  step = max(columns / 330, 1)
  var glow = List.filled(values.size, 0.0)
  for at, value in values {
    if value == 0.0 { continue }
    for tap in -5..=5 {
      if 0 <= at % columns + tap * step < columns {
        glow[at + tap * step] += value * F64(6 - tap.abs()) / 36.0
      }
    }
  }

  // A running average goes down each column, and back up.
  weight = min(150.0 / F64(columns), 1.0)
  for column in 0..columns {
    var average = 0.0
    for turn in 0..2 * rows {
      at = min(turn, 2 * rows - 1 - turn) * columns + column
      average = (1.0 - weight) * average + weight * glow[at]
      glow[at] = average
    }
  }

  glow
}

// 8 is narrower than the blur, and from 660 its taps are spread out.
test "the blur agrees with a plain one, right up to the edges" (spots: List<(u16, u8)>) {
  columns = each(8, 200, 664, 1600)
  var values = List.filled(columns * 7, 0.0)
  for (at, level) in spots { values[at % values.size] = F64(level) / 255.0 }
  for corner in [0, columns - 1, values.size - columns, values.size - 1] { values[corner] = 1.0 }
  expected = plain_blur(values, columns, 7)
  for at, glow in blurred(values.map(value => F32(value)), columns, 7) {
    expect F64(glow).is_near(expected[at], 1e-5)
  }
}

test "where nothing shines, nothing glows" {
  expect blurred(List.filled(1600 * 1000, F32(0.0)), 1600, 1000).all(glow => 0.0 <= glow < 1e-6)
}
