// The lemmas that tie a Cover's running counts to a recount from the picks alone.
part of cover

proof fn supply_only_falls(marks: [u32], before: [Int], after: [Int], coat: Int) {
  require before.size == after.size, every mark in 0..before.size { before[mark] <= after[mark] }
  claim uncovered(marks, after, coat) <= uncovered(marks, before, coat)

  if marks.size > 0 {
    supply_only_falls(marks[..marks.size - 1], before, after, coat)
  }
}

proof fn depths_agree(cover: Cover, candidate: Candidate, coat: Int) {
  require every mark in candidate.marks { mark < cover.depths.size }
  claim candidate.supply_after(cover.picked, coat) == uncovered(candidate.marks, cover.depths, coat)

  count_same(
    candidate.marks,
    mark => rings_on(mark, cover.picked) < coat,
    mark => mark < cover.depths.size and cover.depths[mark] < coat,
  )
}

proof fn left_means_waiting(cover: Cover, candidate: Candidate) {
  claim candidate.is_left(cover.candidates, cover.picked)
    == any one in cover.waiting { one.candidate == candidate }

  spec waiting = cover.waiting.map(one => one.candidate)
  permutation_count_of(cover.picked + waiting, cover.candidates, candidate)
  count_of_concat(cover.picked, waiting, candidate)
  count_of_positive(waiting, candidate)
}

proof fn speaks_for_all(cover: Cover, most: Int, coat: Int) {
  require every one in cover.waiting { uncovered(one.candidate.marks, cover.depths, coat) <= most }
  claim none_beats(most, cover.candidates, cover.picked, coat)

  prove every other in cover.candidates {
    if other.is_left(cover.candidates, cover.picked) {
      other.supply_after(cover.picked, coat) <= most
    }
  } by {
    left_means_waiting(cover, other)
    depths_agree(cover, other, coat)
  }
}

proof fn adds_the_best(cover: Cover, picks: [Candidate], coats: Int) {
  require cover.coat <= coats, is_best_first(cover.picked, cover.candidates, coats)
  require any best in cover.waiting {
    picks == cover.picked + [best.candidate]
      and uncovered(best.candidate.marks, cover.depths, cover.coat) > 0
      and every other in cover.waiting {
        uncovered(other.candidate.marks, cover.depths, cover.coat)
          <= uncovered(best.candidate.marks, cover.depths, cover.coat)
      }
  }

  claim is_best_first(picks, cover.candidates, coats)

  spec best = picks[cover.picked.size]
  left_means_waiting(cover, best)
  depths_agree(cover, best, cover.coat)
  speaks_for_all(cover, best.supply_after(cover.picked, cover.coat), cover.coat)
  speaks_for_all(cover, 0, cover.coat - 1)
  prove best.is_best(cover.candidates, cover.picked, cover.coat)
  prove every i in 0..=cover.picked.size { identical(picks[..i], cover.picked[..i]) }
}
