// Sharing out the drops that are allowed among a plan's picks. The pictures that are kept sharp get
// theirs first, and `sharp` has their numbers.
import ./cover { Candidate }
import ./schedule { picture_of }

pub fn is_sharp(pick: Candidate, sharp: [Int]) -> Bool { sharp.has(picture_of(pick.drop)) }

spec fn timed_for(picture: Int, picks: [Candidate]) -> [Candidate] {
  picks.filter(pick => picture_of(pick.drop) == picture)
}

spec fn begins(first: [Candidate], all: [Candidate]) -> Bool {
  first.size <= all.size and first == all[..first.size]
}

// The picks queue for the drops that are allowed, with the sharp pictures' ahead of all the others.
spec fn place_in_queue(picks: [Candidate], at: Int, sharp: [Int]) -> Int {
  require 0 <= at < picks.size

  if is_sharp(picks[at], sharp) {
    picks[..at].count(pick => is_sharp(pick, sharp))
  } else {
    picks.count(pick => is_sharp(pick, sharp))
      + picks[..at].count(pick => not is_sharp(pick, sharp))
  }
}

pub spec fn due_picks(picks: [Candidate], allowed: Int, sharp: [Int]) -> [Candidate] {
  range_list(0, picks.size)
    .filter(at => place_in_queue(picks, at, sharp) < allowed)
    .map(at => picks[at])
}

// The picks that fall, still in the plan's order. `need` is how many the sharp pictures get with no
// limit.
pub fn share_out(picks: [Candidate], allowed: Size, sharp: [Int], need: Size) -> List<Candidate> {
  proved require need == picks.count(pick => is_sharp(pick, sharp))
  claim result == due_picks(picks, allowed, sharp) and result.size == min(allowed, picks.size)

  // A picture's drops are the first of those that it gets with no limit.
  claim every picture: Int {
    begins(timed_for(picture, result), timed_for(picture, picks))
  }

  // A sharp picture gets all of them, if there's room for the sharp ones. If not, no other gets
  // any.
  claim if need <= allowed {
    every picture in sharp { timed_for(picture, result) == timed_for(picture, picks) }
  } else {
    every pick in result { is_sharp(pick, sharp) }
  }

  // With no limit, or with nothing kept sharp, they're just the plan's first.
  claim if sharp.is_empty() or allowed >= picks.size { begins(result, picks) }

  var sharp_left = min(allowed, need)
  var thin_left = allowed - sharp_left
  var falling = List<Candidate>()
  for at, pick in picks {
    invariant sharp_left
      == max(min(allowed, need) - picks[..at].count(it => is_sharp(it, sharp)), 0)
    invariant thin_left == max(allowed - need - picks[..at].count(it => not is_sharp(it, sharp)), 0)
    invariant falling.size + sharp_left + thin_left == allowed
    invariant falling
      == range_list(0, at).filter(i => place_in_queue(picks, i, sharp) < allowed).map(i => picks[i])
    invariant every picture: Int {
      begins(timed_for(picture, falling), timed_for(picture, picks[..at]))
    }

    invariant every picture: Int {
      if (if sharp.has(picture) { sharp_left > 0 or need <= allowed } else { thin_left > 0 }) {
        timed_for(picture, falling) == timed_for(picture, picks[..at])
      }
    }

    invariant if need > allowed {
      every it in falling { is_sharp(it, sharp) }
    }

    invariant if sharp.is_empty() or allowed >= picks.size { falling == picks[..min(at, allowed)] }

    // There's room for this pick if there's room for all of its kind, or for the whole plan.
    prove picks[..at + 1].count(it => is_sharp(it, sharp)) <= need
    prove picks[..at + 1].count(it => not is_sharp(it, sharp)) <= picks.size - need
    prove if sharp.is_empty() { need == 0 }

    edit left = if is_sharp(pick, sharp) { sharp_left } else { thin_left }
    if left > 0 {
      left -= 1
      falling.push(pick)
    }
  }

  falling
}
