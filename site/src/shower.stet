// The drops that really fall, which are the best of a plan's, up to the number that's allowed.
import ./cover { Candidate }
import ./planner { Plan }
import ./rings { Drop, Ring }

// Rings overlap, so a plain line ends up to this many times as deep as its coats.
const most_overlap = 1.125

// How well one picture comes out. `layers` adds up the rings on all of its marks.
pub data Coverage { drops: Size, marks: Size, touched: Size, layers: Int }

// `coat` is the one that the last drop was picked for.
pub type Shower {
  pub readonly allowed: Size,
  pub readonly drops: List<Drop>,
  pub readonly pictures: List<Coverage>,
  coat: Int,
  is_coarse: Bool,
}
  claim @drops.size <= @allowed

pub fn Shower.new(plan: Plan, allowed: Size) -> Shower {
  claim result.allowed == allowed and result.drops.size == min(allowed, plan.picks.size)
  claim every i, drop in result.drops { drop == plan.picks[i].drop }
  claim result.is_coarse == plan.is_coarse

  // The figures are about the drops that fall, and not the ones that were left out.
  claim result.pictures.size == plan.mark_counts.size
  claim every picture, coverage in result.pictures {
    measures(coverage, picture, plan.picks[..result.drops.size], plan.mark_counts)
  }

  picks = plan.picks[..min(allowed, plan.picks.size)]
  Shower {
    allowed,
    drops: picks.map(pick => pick.drop),
    pictures: coverages(picks, plan.mark_counts),
    coat: last_coat(picks),
    is_coarse: plan.is_coarse,
  }
}

// The last drop brought the barest of its marks up to its coat.
fn last_coat(picks: [Candidate]) -> Int {
  last = picks.last() else return 0
  last.marks.map(mark => Int(picks.count(pick => pick.marks.has(mark)))).min() else 0
}

// How many rings can be expected along a line. They pile up far deeper on a blot, and light that
// was set for those would leave the lines dark.
pub fn Shower.line_depth(self) -> F64 { min(@overall().depth(), F64(@coat) * most_overlap) }

// These are the rings that the plan's first drops make at this time, and there are no more of them
// than the limit.
pub spec fn are_due(shown: [Ring], plan: Plan, limit: Size?, time: Int) -> Bool {
  count = min(limit else plan.picks.size, plan.picks.size)
  shown.size <= count
    and if rings.rings_at(plan.picks[..count].map(pick => pick.drop), time) returns due {
      shown == due
    }
}

spec fn measures(
  coverage: Coverage,
  picture: Int,
  picks: [Candidate],
  mark_counts: [Size],
) -> Bool {
  require 0 <= picture < mark_counts.size

  (from, to) = (mark_counts[..picture].sum(), mark_counts[..picture + 1].sum())
  depths = range_list(from, to).map(mark => cover.rings_on(mark, picks))
  coverage.marks == mark_counts[picture]
    and coverage.touched == depths.count(depth => depth > 0)
    and coverage.layers == depths.sum()
    and coverage.drops == picks.count(pick => pick.marks.any(mark => from <= mark < to))
}

fn coverages(picks: [Candidate], mark_counts: [Size]) -> List<Coverage> {
  claim result.size == mark_counts.size
  claim every picture, coverage in result { measures(coverage, picture, picks, mark_counts) }

  var depths = List.filled(mark_counts.sum(), 0)
  for at, pick in picks {
    invariant every mark in 0..depths.size { depths[mark] == cover.rings_on(mark, picks[..at]) }

    cover.deepen(edit depths, pick.marks)
  }

  List.filled_by(mark_counts.size, picture => {
    (from, to) = (mark_counts[..picture].sum(), mark_counts[..picture + 1].sum())
    own = depths[from..to]
    prove own == range_list(from, to).map(mark => cover.rings_on(mark, picks))
    drops = picks.count(pick => pick.marks.any(mark => from <= mark < to))
    Coverage { drops, marks: own.size, touched: own.count(depth => depth > 0), layers: own.sum() }
  })
}

pub fn Shower.overall(self) -> Coverage {
  Coverage {
    drops: @drops.size,
    marks: @pictures.sum(picture => Int(picture.marks)),
    touched: @pictures.sum(picture => Int(picture.touched)),
    layers: @pictures.sum(picture => picture.layers),
  }
}

// The share of the line that has a ring on it. Marks that are spread out can't tell us that, since
// the drops are aimed at them, and miss the line between.
pub fn Shower.percent_drawn(self) -> Int? {
  claim (result is none) == @is_coarse

  if @is_coarse { none } else { @overall().percent() }
}

// It's rounded down, so 100 means all of the marks.
fn Coverage.percent(self) -> Int {
  claim if 0 < @marks and @touched <= @marks { (result == 100) == (@touched == @marks) }

  if @marks == 0 { 0 } else { 100 * @touched / @marks }
}

// How many rings lie along the line, on average.
pub fn Coverage.depth(self) -> F64 {
  if @marks == 0 { 0.0 } else { F64(@layers) / F64(@marks) }
}
