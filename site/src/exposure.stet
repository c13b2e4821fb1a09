// Setting the light for a shower, by how many rings are expected to line up on each picture. That
// isn't the depth that the page shows, which is measured from the drops that fall.
import ./cover { Candidate }
import ./planner { Plan }
import ./ration { is_sharp }
import ./schedule

// Rings overlap, so a plain line ends up with as many as this times its coats.
const most_overlap = 1.125

// How many rings each picture's light is set for.
pub type Exposure { expected_rings: List<F64> }

// A picture is lit as it would be if a plain limit gave it its drops.
pub fn Exposure.new(plan: Plan, allowed: Size, sharp: [Int], sharp_need: Size) -> Exposure {
  rest = max(allowed - sharp_need, 0)
  sharp_limit = plain_limit(plan.picks, allowed, pick => is_sharp(pick, sharp))
  thin_limit = plain_limit(plan.picks, rest, pick => not is_sharp(pick, sharp))
  (on_sharp, on_thin) = (rings_along_line(plan, sharp_limit), rings_along_line(plan, thin_limit))
  expected_rings = List.filled_by(plan.mark_counts.size, picture => {
    if sharp.has(picture) { on_sharp } else { on_thin }
  })

  Exposure { expected_rings }
}

// The lowest limit that lets `count` picks of a kind fall with nothing kept sharp. If that's all of
// them, it's the whole plan, so that they look as they do with no limit.
fn plain_limit(picks: [Candidate], count: Size, is_of_kind: fn(Candidate) -> Bool) -> Size {
  if count >= picks.count(is_of_kind) { return picks.size }
  var found = 0
  for at, pick in picks {
    if found == count { return at }
    if is_of_kind(pick) { found += 1 }
  }

  picks.size
}

// The last drop brought the barest of its marks up to its coat.
fn last_coat(picks: [Candidate]) -> Int {
  last = picks.last() else return 0
  last.marks.map(mark => Int(picks.count(pick => pick.marks.has(mark)))).min() else 0
}

// How many rings can be expected along a line, from the plan's first drops. They pile up far deeper
// on a blot, and light that was set for those would leave the lines dark.
fn rings_along_line(plan: Plan, limit: Size) -> F64 {
  (picks, marks) = (plan.picks[..limit], plan.mark_counts.sum())
  if marks == 0 { return 0.0 }
  min(F64(picks.sum(pick => pick.marks.size)) / F64(marks), F64(last_coat(picks)) * most_overlap)
}

// The light eases from each picture's to the next one's, between their moments.
pub fn Exposure.expected_rings_at(self, time: Int) -> F64 {
  var expected = @expected_rings.first() else return 0.0
  for picture in 1..@expected_rings.size {
    if time >= schedule.moment_of(picture) {
      expected = @expected_rings[picture]
    } else if time > schedule.moment_of(picture - 1) {
      share = F64(time - schedule.moment_of(picture - 1)) / F64(schedule.gap)
      expected += (@expected_rings[picture] - expected) * share * share * (3.0 - 2.0 * share)
    }
  }

  expected
}
