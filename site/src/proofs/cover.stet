// The lemmas that tie a Cover's running counts to a recount from the picks alone.
part of cover

proof fn left_means_waiting(cover: Cover, candidate: Candidate) {
  claim candidate.is_left(cover.candidates, cover.picked)
    == any one in cover.waiting { one.candidate == candidate }
}

proof fn speaks_for_all(cover: Cover, most: Int, coat: Int) {
  require every one in cover.waiting { uncovered(one.candidate.marks, cover.depths, coat) <= most }
  claim none_beats(most, cover.candidates, cover.picked, coat)

  prove every other in cover.candidates {
    if other.is_left(cover.candidates, cover.picked) {
      other.supply_after(cover.picked, coat) <= most
    }
  } by {
    left_means_waiting(cover, other)
  }
}

proof fn adds_the_best(cover: Cover, picks: [Candidate], coats: Int) {
  require cover.coat <= coats, is_best_first(cover.picked, cover.candidates, coats)
  require any best in cover.waiting {
    picks == cover.picked + [best.candidate]
      and uncovered(best.candidate.marks, cover.depths, cover.coat) > 0
      and every other in cover.waiting {
        uncovered(other.candidate.marks, cover.depths, cover.coat)
          <= uncovered(best.candidate.marks, cover.depths, cover.coat)
      }
  }

  claim is_best_first(picks, cover.candidates, coats)

  spec best = picks[cover.picked.size]
  left_means_waiting(cover, best)
  speaks_for_all(cover, best.supply_after(cover.picked, cover.coat), cover.coat)
  prove best.is_best(cover.candidates, cover.picked, cover.coat)
  prove every i in 0..=cover.picked.size { identical(picks[..i], cover.picked[..i]) }
}
