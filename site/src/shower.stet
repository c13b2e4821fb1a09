// The drops that really fall, which are the best of a plan's, up to the number that's allowed.
// The pictures that are kept sharp get theirs first.
import ./cover { Candidate }
import ./planner { Plan }
import ./rings { Drop, Ring }
import ./schedule { picture_of }

// Rings overlap, so a plain line ends up to this many times as deep as its coats.
const most_overlap = 1.125

// The most drops that may fall.
pub type Limit = Size where it >= 1

// How well one picture comes out. `layers` adds up the rings on all of its marks.
pub data Coverage { drops: Size, marks: Size, touched: Size, layers: Int }

// `sharp_need` is how many drops the sharp pictures get with no limit. `line_depths` has what each
// picture's light is set for.
pub type Shower {
  pub readonly allowed: Size,
  pub readonly sharp_need: Size,
  pub readonly drops: List<Drop>,
  pub readonly pictures: List<Coverage>,
  line_depths: List<F64>,
  is_coarse: Bool,
}
  claim @drops.size <= @allowed

// `sharp` has the numbers of the pictures that are kept sharp.
pub fn Shower.new(plan: Plan, allowed: Size, sharp: [Int] = []) -> Shower {
  spec due = due_picks(plan.picks, allowed, sharp)

  claim result.allowed == allowed and result.drops.size == min(allowed, plan.picks.size)
  claim result.drops == due.map(pick => pick.drop)
  claim result.is_coarse == plan.is_coarse
  claim result.sharp_need == plan.picks.count(pick => is_sharp(pick, sharp))

  // With no limit, or with nothing kept sharp, the drops are just the plan's first.
  claim if sharp.is_empty() or allowed >= plan.picks.size {
    every i, drop in result.drops { drop == plan.picks[i].drop }
  }

  // The figures are about the drops that fall, and not the ones that were left out.
  claim result.pictures.size == plan.mark_counts.size
  claim every picture, coverage in result.pictures {
    measures(coverage, picture, due, plan.mark_counts)
  }

  sharp_need = plan.picks.count(pick => is_sharp(pick, sharp))
  picks = share_out(plan.picks, allowed, sharp)

  // A picture is lit as it would be if a plain limit gave it these drops.
  rest = max(allowed - sharp_need, 0)
  sharp_limit = plain_limit(plan.picks, allowed, pick => is_sharp(pick, sharp))
  thin_limit = plain_limit(plan.picks, rest, pick => not is_sharp(pick, sharp))
  (sharp_depth, thin_depth) = (line_depth(plan, sharp_limit), line_depth(plan, thin_limit))

  Shower {
    allowed,
    sharp_need,
    drops: picks.map(pick => pick.drop),
    pictures: coverages(picks, plan.mark_counts),
    line_depths: List.filled_by(plan.mark_counts.size, picture => {
      if sharp.has(picture) { sharp_depth } else { thin_depth }
    }),
    is_coarse: plan.is_coarse,
  }
}

fn is_sharp(pick: Candidate, sharp: [Int]) -> Bool { sharp.has(picture_of(pick.drop)) }

spec fn timed_for(picture: Int, picks: [Candidate]) -> [Candidate] {
  picks.filter(pick => picture_of(pick.drop) == picture)
}

spec fn begins(first: [Candidate], all: [Candidate]) -> Bool {
  first.size <= all.size and first == all[..first.size]
}

// The picks queue for the drops that are allowed, with the sharp pictures' ahead of all the others.
spec fn place_in_queue(picks: [Candidate], at: Int, sharp: [Int]) -> Int {
  require 0 <= at < picks.size

  if is_sharp(picks[at], sharp) {
    picks[..at].count(pick => is_sharp(pick, sharp))
  } else {
    picks.count(pick => is_sharp(pick, sharp))
      + picks[..at].count(pick => not is_sharp(pick, sharp))
  }
}

spec fn due_picks(picks: [Candidate], allowed: Int, sharp: [Int]) -> [Candidate] {
  range_list(0, picks.size)
    .filter(at => place_in_queue(picks, at, sharp) < allowed)
    .map(at => picks[at])
}

// The picks that fall, still in the plan's order.
fn share_out(picks: [Candidate], allowed: Size, sharp: [Int]) -> List<Candidate> {
  spec need = picks.count(pick => is_sharp(pick, sharp))

  claim result == due_picks(picks, allowed, sharp) and result.size == min(allowed, picks.size)

  // A picture's drops are the first of those that it gets with no limit.
  claim every picture: Int {
    begins(timed_for(picture, result), timed_for(picture, picks))
  }

  // A sharp picture gets all of them, if there's room for the sharp ones. If not, no other gets
  // any.
  claim if need <= allowed {
    every picture in sharp { timed_for(picture, result) == timed_for(picture, picks) }
  } else {
    every pick in result { is_sharp(pick, sharp) }
  }

  // With no limit, or with nothing kept sharp, they're just the plan's first.
  claim if sharp.is_empty() or allowed >= picks.size { begins(result, picks) }

  var sharp_left = min(allowed, picks.count(pick => is_sharp(pick, sharp)))
  var thin_left = allowed - sharp_left
  var falling = List<Candidate>()
  for at, pick in picks {
    invariant sharp_left
      == max(min(allowed, need) - picks[..at].count(it => is_sharp(it, sharp)), 0)
    invariant thin_left == max(allowed - need - picks[..at].count(it => not is_sharp(it, sharp)), 0)
    invariant falling.size + sharp_left + thin_left == allowed
    invariant falling
      == range_list(0, at).filter(i => place_in_queue(picks, i, sharp) < allowed).map(i => picks[i])
    invariant every picture: Int {
      begins(timed_for(picture, falling), timed_for(picture, picks[..at]))
    }

    invariant every picture: Int {
      if (if sharp.has(picture) { sharp_left > 0 or need <= allowed } else { thin_left > 0 }) {
        timed_for(picture, falling) == timed_for(picture, picks[..at])
      }
    }

    invariant if need > allowed {
      every it in falling { is_sharp(it, sharp) }
    }

    invariant if sharp.is_empty() or allowed >= picks.size { falling == picks[..min(at, allowed)] }

    edit left = if is_sharp(pick, sharp) { sharp_left } else { thin_left }
    if left > 0 {
      left -= 1
      falling.push(pick)
    }
  }

  falling
}

// The lowest limit that lets `count` picks of a kind fall with nothing kept sharp. If that's all of
// them, it's the whole plan, so that they look as they do with no limit.
fn plain_limit(picks: [Candidate], count: Size, is_of_kind: fn(Candidate) -> Bool) -> Size {
  if count >= picks.count(is_of_kind) { return picks.size }
  var found = 0
  for at, pick in picks {
    if found == count { return at }
    if is_of_kind(pick) { found += 1 }
  }

  picks.size
}

// The last drop brought the barest of its marks up to its coat.
fn last_coat(picks: [Candidate]) -> Int {
  last = picks.last() else return 0
  last.marks.map(mark => Int(picks.count(pick => pick.marks.has(mark)))).min() else 0
}

// How many rings can be expected along a line, from the plan's first drops. They pile up far deeper
// on a blot, and light that was set for those would leave the lines dark.
fn line_depth(plan: Plan, limit: Size) -> F64 {
  (picks, marks) = (plan.picks[..limit], plan.mark_counts.sum())
  if marks == 0 { return 0.0 }
  min(F64(picks.sum(pick => pick.marks.size)) / F64(marks), F64(last_coat(picks)) * most_overlap)
}

// The depth that the light is set for. It eases from each picture's to the next one's, between
// their moments.
pub fn Shower.line_depth_at(self, time: Int) -> F64 {
  var depth = @line_depths.first() else return 0.0
  for picture in 1..@line_depths.size {
    if time >= schedule.moment_of(picture) {
      depth = @line_depths[picture]
    } else if time > schedule.moment_of(picture - 1) {
      share = F64(time - schedule.moment_of(picture - 1)) / F64(schedule.gap)
      depth += (@line_depths[picture] - depth) * share * share * (3.0 - 2.0 * share)
    }
  }

  depth
}

// These are the rings that the plan's allowed drops make at this time, and there are no more of
// them than the limit.
pub spec fn are_due(shown: [Ring], plan: Plan, limit: Size?, sharp: [Int], time: Int) -> Bool {
  allowed = limit else plan.picks.size
  shown.size <= min(allowed, plan.picks.size)
    and if rings.rings_at(
      due_picks(plan.picks, allowed, sharp).map(pick => pick.drop),
      time,
    ) returns due {
      shown == due
    }
}

spec fn measures(
  coverage: Coverage,
  picture: Int,
  picks: [Candidate],
  mark_counts: [Size],
) -> Bool {
  require 0 <= picture < mark_counts.size

  (from, to) = (mark_counts[..picture].sum(), mark_counts[..picture + 1].sum())
  depths = range_list(from, to).map(mark => cover.rings_on(mark, picks))
  coverage.marks == mark_counts[picture]
    and coverage.touched == depths.count(depth => depth > 0)
    and coverage.layers == depths.sum()
    and coverage.drops == picks.count(pick => pick.marks.any(mark => from <= mark < to))
}

fn coverages(picks: [Candidate], mark_counts: [Size]) -> List<Coverage> {
  claim result.size == mark_counts.size
  claim every picture, coverage in result { measures(coverage, picture, picks, mark_counts) }

  var depths = List.filled(mark_counts.sum(), 0)
  for at, pick in picks {
    invariant every mark in 0..depths.size { depths[mark] == cover.rings_on(mark, picks[..at]) }

    cover.deepen(edit depths, pick.marks)
  }

  List.filled_by(mark_counts.size, picture => {
    (from, to) = (mark_counts[..picture].sum(), mark_counts[..picture + 1].sum())
    own = depths[from..to]
    prove own == range_list(from, to).map(mark => cover.rings_on(mark, picks))
    drops = picks.count(pick => pick.marks.any(mark => from <= mark < to))
    Coverage { drops, marks: own.size, touched: own.count(depth => depth > 0), layers: own.sum() }
  })
}

pub fn Shower.overall(self) -> Coverage {
  Coverage {
    drops: @drops.size,
    marks: @pictures.sum(picture => Int(picture.marks)),
    touched: @pictures.sum(picture => Int(picture.touched)),
    layers: @pictures.sum(picture => picture.layers),
  }
}

// The share of the line that has a ring on it. Marks that are spread out can't tell us that, since
// the drops are aimed at them, and miss the line between.
pub fn Shower.percent_drawn(self) -> Int? {
  claim (result is none) == @is_coarse

  if @is_coarse { none } else { @overall().percent() }
}

// It's rounded down, so 100 means all of the marks.
fn Coverage.percent(self) -> Int {
  claim if 0 < @marks and @touched <= @marks { (result == 100) == (@touched == @marks) }

  if @marks == 0 { 0 } else { 100 * @touched / @marks }
}

// How many rings lie along the line, on average.
pub fn Coverage.depth(self) -> F64 {
  if @marks == 0 { 0.0 } else { F64(@layers) / F64(@marks) }
}
