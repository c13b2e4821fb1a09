// The figures that say how well the drops that fall draw each picture.
import ./cover { Candidate }

// How well one picture comes out. `layers` adds up the rings on all of its marks.
pub data Coverage { drops: Size, marks: Size, touched: Size, layers: Int }

pub spec fn measures(
  coverage: Coverage,
  picture: Int,
  picks: [Candidate],
  mark_counts: [Size],
) -> Bool {
  require 0 <= picture < mark_counts.size

  (from, to) = (mark_counts[..picture].sum(), mark_counts[..picture + 1].sum())
  depths = range_list(from, to).map(mark => cover.rings_on(mark, picks))
  coverage.marks == mark_counts[picture]
    and coverage.touched == depths.count(depth => depth > 0)
    and coverage.layers == depths.sum()
    and coverage.drops == picks.count(pick => pick.marks.any(mark => from <= mark < to))
}

// These figures are about line, so a drop counts for the picture whose marks it covers. Sharing out
// goes by when it lands instead, which takes no marks to tell. `planner.plan` claims that the two
// agree.
pub fn coverages(picks: [Candidate], mark_counts: [Size]) -> List<Coverage> {
  claim result.size == mark_counts.size
  claim every picture, coverage in result { measures(coverage, picture, picks, mark_counts) }

  var depths = List.filled(mark_counts.sum(), 0)
  for at, pick in picks {
    invariant every mark in 0..depths.size { depths[mark] == cover.rings_on(mark, picks[..at]) }

    cover.deepen(edit depths, pick.marks)
  }

  List.filled_by(mark_counts.size, picture => {
    (from, to) = (mark_counts[..picture].sum(), mark_counts[..picture + 1].sum())
    own = depths[from..to]
    prove own == range_list(from, to).map(mark => cover.rings_on(mark, picks))
    drops = picks.count(pick => pick.marks.any(mark => from <= mark < to))
    Coverage { drops, marks: own.size, touched: own.count(depth => depth > 0), layers: own.sum() }
  })
}

// It's rounded down, so 100 means all of the marks.
pub fn Coverage.percent(self) -> Int {
  claim if 0 < @marks and @touched <= @marks { (result == 100) == (@touched == @marks) }

  if @marks == 0 { 0 } else { 100 * @touched / @marks }
}

// How many rings lie along the line, on average.
pub fn Coverage.depth(self) -> F64 {
  if @marks == 0 { 0.0 } else { F64(@layers) / F64(@marks) }
}
