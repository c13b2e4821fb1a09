// Joining what two tabs have each made of the same drawings.
import ./lineup { Drawing, Pieces }
import ./tracing

fn pieces_of(drawings: [Drawing]) -> List<Pieces> { drawings.map(drawing => drawing.pieces) }

// A toggle is lost if its drawing has gone, or if there's no telling which drawing that is.
pub data Merger { drawings: List<Drawing>, has_lost_toggle: Bool = false }

fn copies(drawings: [Drawing], pieces: Pieces) -> Int { drawings.count(it => it.pieces == pieces) }

// Joins what two tabs have each made of the `known` drawings. If both have changed more than which
// are sharp, this tab's new and edited ones go after the other's, and there may be more than a
// lineup can hold.
pub fn merged(known: [Drawing], mine: [Drawing], theirs: [Drawing]) -> Merger {
  spec before = pieces_of(known)
  spec after = pieces_of(result.drawings)

  // Nothing that either tab drew is lost, even if it's just like an old drawing. Each tab's new
  // copies are there, as well as the old copies that the other tab kept.
  claim every pieces: Pieces {
    keeps_copies(
      copies(known, pieces),
      copies(mine, pieces),
      copies(theirs, pieces),
      copies(result.drawings, pieces),
    )
  }

  // Nor is a drawing lost that neither of them removed.
  claim every pieces in before {
    if pieces_of(mine).has(pieces) and pieces_of(theirs).has(pieces) { after.has(pieces) }
  }

  // If only one tab has changed them, that's all that happens.
  claim if theirs == known { result == Merger { drawings: mine } }
  claim if mine == known { result == Merger { drawings: theirs } }

  // Keeping a drawing sharp in one tab never doubles it, or undoes what the other did to the list.
  claim if pieces_of(theirs) == before { after == pieces_of(mine) }
  claim if pieces_of(mine) == before { after == pieces_of(theirs) }

  if theirs == known { return Merger { drawings: mine } }
  if mine == known { return Merger { drawings: theirs } }

  // This tab saves after every step, but the other may have taken any number.
  my_places = tracing.places(pieces_of(known), pieces_of(mine), is_one_step: true)
  their_places = tracing.places(pieces_of(known), pieces_of(theirs), is_one_step: false)

  // If one tab has only toggled, the other's list stands.
  if pieces_of(theirs) == pieces_of(known) { return with_toggles(mine, my_places, known, theirs) }
  if pieces_of(mine) == pieces_of(known) { return with_toggles(theirs, their_places, known, mine) }

  // Otherwise theirs stands, with this tab's toggles and then its new and edited drawings.
  known_as_i_toggled = List.filled_by(known.size, was => Drawing {
    pieces: known[was].pieces,
    is_sharp: if my_places[was] is some(at) { mine[at].is_sharp } else { known[was].is_sharp },
  })

  var both = with_toggles(theirs, their_places, known, known_as_i_toggled)
  my_new = new_since(known_as_i_toggled, mine)
  their_new = new_since(known, theirs)

  // If both tabs have made the very same drawing, one copy will do.
  both.drawings.append(without_twins(my_new, their_new))
  both
}

spec fn keeps_copies(known: Int, mine: Int, theirs: Int, both: Int) -> Bool {
  (if mine > known { both >= mine - known + min(known, theirs) })
    and (if theirs > known { both >= theirs - known + min(known, mine) })
}

// The drawings that have been added or edited. Each one from `before` accounts for one with the
// same pieces: one that's just as sharp, or failing that, one that has been toggled.
fn new_since(before: [Drawing], now: [Drawing]) -> List<Drawing> {
  claim every pieces: Pieces {
    copies(result, pieces) == max(0, copies(now, pieces) - copies(before, pieces))
  }

  var left = now.list()
  for earlier in before {
    at = left.find(earlier) else left.find_where(it => it.pieces == earlier.pieces) else continue
    _ = left.remove(at)
  }

  left
}

// Each of the `others` takes out one drawing that has the same pieces and is just as sharp.
fn without_twins(drawings: [Drawing], others: [Drawing]) -> List<Drawing> {
  claim every pieces: Pieces {
    max(0, copies(drawings, pieces) - copies(others, pieces))
      <= copies(result, pieces)
      <= copies(drawings, pieces)
  }

  var left = drawings.list()
  for other in others {
    if left.find(other) is some(at) { _ = left.remove(at) }
  }

  left
}

// One tab's drawings, with whichever of the `known` ones the other tab has `toggled`. `places` says
// where those are among the drawings.
fn with_toggles(
  drawings: [Drawing],
  places: [Int?],
  known: [Drawing],
  toggled: [Drawing],
) -> Merger {
  claim pieces_of(result.drawings) == pieces_of(drawings)

  var both = Merger { drawings }
  for was, it in toggled {
    if it.is_sharp == known[was].is_sharp { continue }
    match places[was] {
      some(at) => both.drawings[at].is_sharp = it.is_sharp
      none => both.has_lost_toggle = true
    }
  }

  both
}
