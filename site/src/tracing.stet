// Telling which drawing is which in two versions of the list. Saved drawings have no ids, so this
// goes by their pieces and their order.
import ./lineup { Pieces }

// Where each of the `known` drawings is `now`. That's none if it has gone, or there's no telling.
pub fn places(known: [Pieces], now: [Pieces], is_one_step: Bool) -> List<Int?> {
  if has_stayed_put(known, now, is_one_step) {
    return List.filled_by(known.size, at => some(Int(at)))
  }

  accounts = shortest_accounts(known, now)
  List.filled_by(known.size, was => {
    place = try accounts[0].find(was)
    if accounts.all(account => account[place] == was) { Int(place) } else { none }
  })
}

// Whether all that's different is one drawing, edited in its place. Given two steps, a removal and
// an addition can look the same, if that drawing is the last or is now just like a known one.
fn has_stayed_put(known: [Pieces], now: [Pieces], is_one_step: Bool) -> Bool {
  if known.size != now.size { return false }
  match List.filled_by(now.size, at => at).filter(at => now[at] != known[at]) {
    [] => true
    [at] => is_one_step or (at < now.size - 1 and not known.has(now[at]))
    else => false
  }
}

// For each drawing, the position that it had. A new one has the position after the last.
type Account = List<Int>

// The accounts that take the fewest edits, additions, removals and moves. A drawing can only have
// come from one that had some of its pieces, wherever on the water those now are.
fn shortest_accounts(known: [Pieces], now: [Pieces]) -> List<Account> {
  new = Int(known.size)
  known_shapes = known.map(pieces => Set.of(pieces.map(it => it.shape.strokes)))
  var accounts: List<(Account, Int)> = [([], new)]
  for pieces in now {
    var longer = accounts.map(((account, steps)) => (account + [new], steps + 1))
    for was, shapes in known_shapes {
      if not pieces.any(it => shapes.has(it.shape.strokes)) { continue }

      // The count began with a removal for each known drawing, and this one wasn't removed.
      change = if pieces == known[was] { -1 } else { 0 }
      for (account, steps) in accounts {
        if not account.has(was) { longer.push((account + [was], steps + change)) }
      }
    }

    accounts = longer
  }

  for edit it in accounts { it.1 += moves(it.0) }
  fewest = accounts.map(it => it.1).min()
  accounts.filter(it => it.1 == fewest).map(it => it.0)
}

// All but the longest run of drawings that are still in order have been moved.
fn moves(account: Account) -> Int {
  var runs = List<Int>()
  for at, was in account {
    var longest = 0
    for earlier in 0..at {
      if account[earlier] <= was { longest = max(longest, runs[earlier]) }
    }

    runs.push(longest + 1)
  }

  account.size - (runs.max() else 0)
}
