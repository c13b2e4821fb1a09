test "the track runs from the start of the shower to its end, through each moment" {
  expect time_at(0.0, 3) == 0.0
  expect [0, 1, 2].map(picture => time_at(F64(position_of(picture)), 3))
    == [3600.0, 7500.0, 11_400.0]
  expect time_at(F64(length_of(3)), 3) == 15_300.0
}

test "the clock never stops, jumps or runs backward" {
  pictures = each(1, 2, 6)
  for position in 0..length_of(pictures) {
    step = time_at(F64(position + 1), pictures) - time_at(F64(position), pictures)
    expect 0.039 < step < 1.001
  }
}

test "a picture lasts 0.8 seconds while lingering, and passes at full speed otherwise" {
  start = position_at(3575.0, 2)
  expect time_at(start, 2).is_near(3575.0, 0.001)
  expect time_at(advance(start, 50.0, 2, false), 2).is_near(3625.0, 0.001)
  expect time_at(advance(start, 800.0, 2, true), 2).is_near(3625.0, 0.5)
}

test "playing starts again after the end" {
  expect advance(F64(length_of(2)) - 5.0, 16.0, 2, each(true, false)) == 0.0
}

test "the lamp is full at each moment, and low between them" {
  expect [0.0, 4560.0, 5310.0, 7500.0, 10_380.0].map(at => lamp_at(at, 2))
    == [0.0, 1.0, 0.75, 0.0, 1.0]
}
