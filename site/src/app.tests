import test_tabs { open_tab, role }

test "the rings shine along the umbrella's handle, and not beside it" with test_tabs {
  tab = open_tab("/")

  // Other rings cross the ridge and make it glitter, so this takes an average.
  ys = List.filled_by(10, i => 260.0 + 10.0 * F64(i))
  expect ys.sum(y => tab.color_at(role(:img, "The puddle"), 400.0, y).r) / 10 > 150
  expect ys.sum(y => tab.color_at(role(:img, "The puddle"), 450.0, y).r) / 10 < 60
}
