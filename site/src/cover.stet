// Picks drops one at a time, each for how much still uncovered line it supplies.
//
// One ring is too faint to stand out from the rain, so the line is covered in coats, like paint. A
// mark is uncovered while it has fewer rings on it than the number of the coat, and a new coat is
// begun only when no drop can add to this one.
import ./rings { Drop }

part proofs/cover

// A drop that could be picked, and the numbers of the marks that its ring would cover.
pub data Candidate { drop: Drop, marks: List<u32> }

// How many of a candidate's marks are still uncovered in a coat, after the `earlier` drops.
pub spec fn Candidate.supply_after(self, earlier: [Candidate], coat: Int) -> Int {
  @marks.count(mark => rings_on(mark, earlier) < coat)
}

pub spec fn rings_on(mark: Int, picks: [Candidate]) -> Int {
  picks.sum(pick => pick.marks.count(other => other == mark))
}

// Two candidates can be alike, and then each of them can be picked once.
pub spec fn Candidate.is_left(self, candidates: [Candidate], earlier: [Candidate]) -> Bool {
  earlier.count_of(self) < candidates.count_of(self)
}

// No candidate that's left supplies more than `most`.
pub spec fn none_beats(
  most: Int,
  candidates: [Candidate],
  earlier: [Candidate],
  coat: Int,
) -> Bool {
  every other in candidates {
    if other.is_left(candidates, earlier) { other.supply_after(earlier, coat) <= most }
  }
}

// The pick supplies some uncovered line, none that's left supplies more, and none could have added
// to the coat before.
pub spec fn Candidate.is_best(
  self,
  candidates: [Candidate],
  earlier: [Candidate],
  coat: Int,
) -> Bool {
  @is_left(candidates, earlier)
    and @supply_after(earlier, coat) > 0
    and none_beats(@supply_after(earlier, coat), candidates, earlier, coat)
    and none_beats(0, candidates, earlier, coat - 1)
}

// Each pick is the best, given just the ones that come before it in the list.
pub spec fn is_best_first(picks: [Candidate], candidates: [Candidate], coats: Int) -> Bool {
  every i, pick in picks {
    any coat in 1..=coats { pick.is_best(candidates, picks[..i], coat) }
  }
}

// Returns the drops in the order that they were picked, so the first few are what a smaller
// `limit` would give.
pub fn pick_drops(
  take candidates: List<Candidate>,
  mark_count: Size,
  limit: Size,
  coats: u8,
) -> List<Candidate> {
  require every candidate in candidates {
    every mark in candidate.marks { mark < mark_count }
  }

  claim result.size <= limit
  claim is_best_first(result, candidates, coats)

  // It stops short of the limit only when no drop could add to the last coat.
  claim result.size == limit or none_beats(0, candidates, result, coats)

  var cover = Cover(candidates, mark_count)
  while cover.picked.size < limit and cover.coat <= coats {
    // A step adds the best that's left, or picks nothing and begins a coat.
    invariant is_best_first(cover.picked, old candidates, coats)

    spec before = cover
    cover.step()
    proof if cover.coat == before.coat { adds_the_best(before, cover.picked, coats) }
  }

  proof if cover.coat > coats { speaks_for_all(cover, 0, coats) }
  cover.picked
}

// How many of these marks are still uncovered. `depths` counts the rings on each mark.
spec fn uncovered(marks: [u32], depths: [Int], coat: Int) -> Int {
  marks.count(mark => mark < depths.size and depths[mark] < coat)
}

fn Candidate.supply(self, depths: [Int], coat: Int) -> Int {
  proved require every mark in @marks { mark < depths.size }
  claim result == uncovered(@marks, depths, coat)

  @marks.count(mark => depths[mark] < coat)
}

// A candidate's supply can only fall during a coat. So the last count of it is a ceiling, and
// there's no need to count again unless that would beat the best so far.
type Waiting { candidate: Candidate, ceiling: Int }

type Cover {
  candidates: ProofOnly<List<Candidate>>,
  waiting: List<Waiting>,
  picked: List<Candidate>,
  depths: List<Int>,
  coat: Int,
}
  // Every candidate is waiting until it's picked, and not after.
  claim is_permutation(@picked + @waiting.map(one => one.candidate), @candidates)
  // The coats before this one are finished.
  claim @coat >= 1
  claim every one in @waiting { uncovered(one.candidate.marks, @depths, @coat - 1) == 0 }
  claim every one in @waiting {
    every mark in one.candidate.marks { mark < @depths.size }
  }
  claim every one in @waiting {
    uncovered(one.candidate.marks, @depths, @coat) <= one.ceiling
  }
  // The depths count the rings of the drops that have been picked, and nothing else.
  claim every mark in 0..@depths.size { @depths[mark] == rings_on(mark, @picked) }

fn Cover.new(take candidates: List<Candidate>, mark_count: Size) -> Cover {
  require every candidate in candidates {
    every mark in candidate.marks { mark < mark_count }
  }

  waiting = candidates.map(candidate => Waiting { candidate, ceiling: candidate.marks.size })
  Cover {
    candidates: proof_only(candidates),
    waiting,
    picked: [],
    depths: List.filled(mark_count, 0),
    coat: 1,
  }
}

// Picks one more drop, or else begins the next coat.
fn Cover.step(edit self) {
  spec depths = old @depths
  spec coat = old @coat

  // A drop that's picked supplies some uncovered line, and none that was waiting supplies more.
  claim if @coat == coat {
    any best in old @waiting {
      @picked == old @picked + [best.candidate]
        and uncovered(best.candidate.marks, depths, coat) > 0
        and every other in old @waiting {
          uncovered(other.candidate.marks, depths, coat)
            <= uncovered(best.candidate.marks, depths, coat)
        }
    }
  }

  // No drop is spent on going over the line again while one could still supply uncovered line.
  claim if @coat != coat {
    @coat == coat + 1
      and @picked == old @picked
      and every one in old @waiting { uncovered(one.candidate.marks, depths, coat) == 0 }
  }

  claim @candidates == old @candidates

  if @find_best() is some(best) { @pick(best) } else { @begin_coat() }
}

// The position of the waiting candidate that supplies the most, unless none supplies anything.
fn Cover.find_best(edit self) -> Int? {
  claim @depths == old @depths and @coat == old @coat and @picked == old @picked
  claim @candidates == old @candidates and @waiting.size == old @waiting.size
  claim every i in 0..@waiting.size { @waiting[i].candidate == (old @waiting)[i].candidate }
  claim if result is some(best) {
    0 <= best < @waiting.size and uncovered(@waiting[best].candidate.marks, @depths, @coat) > 0
  }

  claim every one in @waiting {
    uncovered(one.candidate.marks, @depths, @coat)
      <= if result is some(best) {
        uncovered(@waiting[best].candidate.marks, @depths, @coat)
      } else {
        0
      }
  }

  var best = 0, most = 0
  for i in 0..@waiting.size {
    invariant every j in 0..i { @waiting[j].ceiling <= most }
    invariant most == 0
      or (0 <= best < i
        and most > 0
        and uncovered(@waiting[best].candidate.marks, @depths, @coat) == most)

    if @waiting[i].ceiling <= most { continue }
    supply = @waiting[i].candidate.supply(@depths, @coat)
    @waiting[i].ceiling = supply
    if supply > most {
      best = i
      most = supply
    }
  }

  if most > 0 { best } else { none }
}

fn Cover.pick(edit self, position: Int) {
  candidate = @waiting.swap_remove(position).candidate
  deepen(edit @depths, candidate.marks)
  prove every one in @waiting {
    uncovered(one.candidate.marks, @depths, @coat) <= one.ceiling
  }

  @picked.push(candidate)
}

pub fn deepen(edit depths: [Int], marks: [u32]) {
  claim every mark in 0..depths.size {
    depths[mark] == (old depths)[mark] + marks.count(other => other == mark)
  }

  for mark in marks { depths[mark] += 1 }
}

fn Cover.begin_coat(edit self) {
  proved require every one in @waiting { uncovered(one.candidate.marks, @depths, @coat) == 0 }

  for edit one in @waiting { one.ceiling = one.candidate.marks.size }
  @coat += 1
}
