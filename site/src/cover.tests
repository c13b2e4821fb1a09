import ./pond

// Each candidate is known by the time that it lands, which is its place in the list.
fn candidates_for(mark_lists: [List<u32>]) -> List<Candidate> {
  place = pond.Point { x: 0, y: 0 }
  List.filled_by(mark_lists.size, i => {
    Candidate { drop: Drop { place, lands_at: i }, marks: mark_lists[i] }
  })
}

fn order(mark_lists: [List<u32>], limit: Size = 99, coats: u8 = 1) -> List<Int> {
  pick_drops(candidates_for(mark_lists), 8, limit, coats).map(pick => pick.drop.lands_at)
}

test "a short arc of new line beats a long one that's mostly covered" {
  expect order([[0, 1, 2, 5], [0, 1, 2, 3, 4], [6, 7], [3]]) == [1, 2, 0]
}

test "a second coat waits until the first is finished" {
  expect order([[0, 1, 2, 3], [0, 1, 2], [7]], coats: 2) == [0, 2, 1]
}

test "picking stops at the limit, and a drop that supplies nothing is never picked" {
  expect order([[0], [1, 2], [3, 4, 5]], limit: 2) == [2, 1]
  expect order([[0]], limit: 0).is_empty()
  expect order([[], []], coats: 5).is_empty()
}

type Mark = u32 where it < 8
type Few = u8 where it <= 4

// Counts again from nothing, with no ceilings and no running depths.
fn uncovered_by(candidate: Candidate, earlier: [Candidate], coat: Int) -> Int {
  candidate.marks.count(mark => earlier.count(pick => pick.marks.has(mark)) < coat)
}

test "every pick is the best that's left, by a plain recount" (sets: List<Set<Mark>>, coats: Few) {
  candidates = candidates_for(
    sets.map(set => [0, 1, 2, 3, 4, 5, 6, 7].map(n => u32(n)).filter(n => set.has(n)))
  )
  picks = pick_drops(candidates, 8, candidates.size, coats)
  for i, pick in picks {
    earlier = picks[..i]
    left = candidates.filter(candidate => not earlier.has(candidate))
    var coat = 1
    while coat <= coats and left.all(other => uncovered_by(other, earlier, coat) == 0) { coat += 1 }
    expect coat <= coats and left.has(pick)
    expect left.map(other => uncovered_by(other, earlier, coat)).max()
      == uncovered_by(pick, earlier, coat)
  }

  expect candidates.all(
    candidate => picks.has(candidate) or uncovered_by(candidate, picks, coats) == 0
  )
  expect pick_drops(candidates, 8, picks.size / 2, coats) == picks[..picks.size / 2]
}
