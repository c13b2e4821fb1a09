// Telling which drawing is which in two versions of the list. Saved drawings have no ids, so this
// goes by their pieces and their order.
import ./lineup { Pieces }

// Where each of the `known` drawings is `now`. That's none if it has gone, or there's no telling.
pub fn places(known: [Pieces], now: [Pieces], is_one_step: Bool) -> List<Int?> {
  if has_stayed_put(known, now, is_one_step) {
    return List.filled_by(known.size, at => some(Int(at)))
  }

  accounts = shortest_accounts(known, now)
  List.filled_by(known.size, was => {
    place = try accounts[0].origins.find(was)
    if accounts.all(account => account.origins[place] == was) { Int(place) } else { none }
  })
}

// Whether all that's different is one drawing, edited in its place. Given two steps, a removal and
// an addition can look the same, if that drawing is the last or is now just like a known one.
fn has_stayed_put(known: [Pieces], now: [Pieces], is_one_step: Bool) -> Bool {
  if known.size != now.size { return false }
  match List.filled_by(now.size, at => at).filter(at => now[at] != known[at]) {
    [] => true
    [at] => is_one_step or (at < now.size - 1 and not known.has(now[at]))
    else => false
  }
}

// One way that the known drawings could have become the new list. `origins` has the position that
// each drawing had. One that was added began at the end, after all of the known ones.
data Account { origins: List<Int> = [], additions: Int = 0, edits: Int = 0 }

fn Account.with_added(self, at_end: Int) -> Account {
  Account { origins: @origins + [at_end], additions: @additions + 1, edits: @edits }
}

fn Account.with_kept(self, was: Int, is_edited: Bool) -> Account {
  edits = if is_edited { @edits + 1 } else { @edits }
  Account { origins: @origins + [was], additions: @additions, edits }
}

// A drawing can only have come from one that had some of its pieces, wherever on the water those
// now are.
fn all_accounts(known: [Pieces], now: [Pieces]) -> List<Account> {
  known_shapes = known.map(pieces => Set.of(pieces.map(it => it.shape.strokes)))
  at_end = Int(known.size)
  var accounts: List<Account> = [Account {}]
  for pieces in now {
    var longer = accounts.map(it => it.with_added(at_end))
    for was, shapes in known_shapes {
      if not pieces.any(it => shapes.has(it.shape.strokes)) { continue }
      is_edited = pieces != known[was]
      for it in accounts {
        if not it.origins.has(was) { longer.push(it.with_kept(was, is_edited)) }
      }
    }

    accounts = longer
  }

  accounts
}

// The accounts that take the fewest steps.
fn shortest_accounts(known: [Pieces], now: [Pieces]) -> List<Account> {
  var shortest = List<Account>(), fewest = Int.max_value()
  for account in take all_accounts(known, now) {
    steps = account.steps(known.size)
    if steps < fewest { (shortest, fewest) = ([], steps) }
    if steps == fewest { shortest.push(account) }
  }

  shortest
}

fn Account.steps(self, known_count: Size) -> Int {
  removals = known_count - (@origins.size - @additions)
  @additions + removals + @edits + moves(@origins)
}

// All but the longest run of drawings that are still in order have been moved.
fn moves(origins: [Int]) -> Int {
  var runs = List<Int>()
  for at, was in origins {
    var longest = 0
    for earlier in 0..at {
      if origins[earlier] <= was { longest = max(longest, runs[earlier]) }
    }

    runs.push(longest + 1)
  }

  origins.size - (runs.max() else 0)
}
