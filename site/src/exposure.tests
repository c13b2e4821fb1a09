import ./lettering
import ./shower { Shower, counts }
import ./sketches { at, sample }

// How many rings the light is set for at each of three pictures' moments.
fn lights(shower: Shower) -> List<F64> {
  [3600, 7500, 11_400].map(at => shower.exposure.expected_rings_at(at))
}

test "each picture is lit as it is when a plain limit gives it the same drops" {
  plan = planner.plan(sample)
  (thin, full) = (lights(Shower(plan, 321))[0], lights(Shower(plan, 1549))[0])

  // At 321, the line is getting its second coat.
  expect counts(Shower(plan, 321)) == [85, 134, 102] and thin == 2.0 * most_overlap and full > 8.0
  expect lights(Shower(plan, 800, [1])) == [thin, full, thin]

  // That goes for sharp pictures too, if the limit cuts them short.
  expect lights(Shower(plan, 800, [0, 1, 2])) == lights(Shower(plan, 800))
  expect lights(Shower(plan, 579, [1, 2]))[1].is_near(lights(Shower(plan, 800))[1], 0.02)
}

test "the light never jumps, and is steady with no limit or nothing sharp" {
  plan = planner.plan(sample)
  (mixed, plain, full) = (Shower(plan, 620, [1]), Shower(plan, 800), Shower(plan, 1549, [1]))
  (plain_depth, full_light) = (plain.overall().depth(), lights(Shower(plan, 1549))[0])
  for time in 0..schedule.duration_of(3) {
    expect mixed.exposure.expected_rings_at(time + 1)
      .is_near(mixed.exposure.expected_rings_at(time), 0.004)
    expect plain.exposure.expected_rings_at(time) == plain_depth
      and full.exposure.expected_rings_at(time) == full_light
  }
}

test "a small thin picture beside a large sharp one is lit for the rings that it has" {
  plan = planner.plan([[[at(8000, 5000)]], lettering.write("rain")])
  need = Shower(plan, 1, [1]).sharp_need
  for count in 1..8 {
    shower = Shower(plan, need + count, [1])
    expect shower.pictures[0].depth() == F64(count)
    expect F64(count) <= shower.exposure.expected_rings_at(3600) <= F64(count) * most_overlap
  }
}
