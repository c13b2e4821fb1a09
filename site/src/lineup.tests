fn dot(x: pond.X) -> Piece { Piece.of([[pond.Point { x, y: 0 }]]) }

fn thin(x: pond.X) -> Drawing { Drawing { pieces: [dot(x)] } }
fn sharp(x: pond.X) -> Drawing { Drawing { pieces: [dot(x)], is_sharp: true } }

// Drawings with the ids 0, 1 and so on, each of which is a dot at its id. The last is open.
fn lineup_of(count: Int) -> Lineup {
  var lineup = Lineup()
  for x in 0..count {
    lineup.add()
    lineup.add_piece(dot(x))
  }

  lineup
}

fn ids(lineup: Lineup) -> List<Int> { lineup.drawings.map(drawing => drawing.id) }

test "adding twice makes one blank, which is dropped if it stays blank" {
  var lineup = lineup_of(2)
  lineup.add()
  lineup.add()
  expect ids(lineup) == [0, 1, 2] and lineup.drawn() == [thin(0), thin(1)]
  lineup.reopen(0)
  expect ids(lineup) == [0, 1] and lineup.open_pieces() == [dot(0)]
}

test "there's no seventh drawing" {
  var lineup = lineup_of(6)
  lineup.close()
  lineup.add()
  expect lineup.drawings.size == 6 and lineup.open is none
}

test "the open drawing stays open when others are moved or removed" {
  var lineup = lineup_of(4)
  lineup.reopen(2)
  lineup.move(0, 3)
  expect ids(lineup) == [1, 2, 3, 0] and lineup.open_pieces() == [dot(2)]
  lineup.remove(1)
  lineup.move(2, 1)
  expect ids(lineup) == [3, 2, 0] and lineup.open_pieces() == [dot(2)]
  lineup.remove(2)
  expect ids(lineup) == [3, 0] and lineup.open is none
}

test "removing the last drawing leaves still water to sketch on" {
  var lineup = lineup_of(1)
  lineup.close()
  lineup.remove(0)
  lineup.close()
  expect lineup == Lineup()
}

test "a drawing stays sharp when it's cleared, redrawn and moved, and a new one isn't" {
  var lineup = Lineup.of([thin(0), sharp(1)])
  lineup.reopen(1)
  lineup.replace_pieces([])
  lineup.add_piece(dot(7))
  lineup.move(1, 0)
  lineup.add()
  lineup.add_piece(dot(8))
  expect lineup.drawn() == [sharp(7), thin(0), thin(8)]
  lineup.keep_sharp(1, false)
  lineup.keep_sharp(0, true)
  expect lineup.drawn() == [thin(7), sharp(0), thin(8)]
}

test "a toggle in one tab is kept with whatever the other did, and doubles nothing" {
  (known, toggled) = ([sharp(0), thin(1), thin(2)], [thin(0), sharp(1), thin(2)])
  cases: List<(List<Drawing>, List<Drawing>)> = [
    ([sharp(0), thin(1), sharp(2)], [thin(0), sharp(1), sharp(2)]),
    ([thin(0), sharp(1), thin(2)], [thin(0), sharp(1), thin(2)]),
    ([sharp(0), thin(7), thin(2)], [thin(0), sharp(7), thin(2)]),
    ([thin(2), sharp(0), thin(1)], [thin(2), thin(0), sharp(1)]),
    ([sharp(0), thin(2)], [thin(0), thin(2)]),
    ([sharp(0), thin(2), thin(7)], [thin(0), thin(2), thin(7)]),
    ([sharp(0), thin(1), thin(2), sharp(7)], [thin(0), sharp(1), thin(2), sharp(7)]),
  ]
  for (changed, both) in cases {
    expect merged(known, toggled, changed).drawings == both
    expect merged(known, changed, toggled).drawings == both
  }
}

test "a toggle on one of two drawings that are alike stays on that one" {
  (known, toggled, added) = ([thin(0), thin(0)], [thin(0), sharp(0)], [thin(0), thin(0), thin(7)])
  both: List<Drawing> = [thin(0), sharp(0), thin(7)]
  expect merged(known, toggled, added) == Merger { drawings: both }
  expect merged(known, added, toggled) == Merger { drawings: both }
}

// A plain model of a tab's list, in which a drawing keeps its name whatever is done to it.
data Named { name: Int, dots: List<Int> }

fn drawings_of(drawings: [Named], sharp_name: Int? = none) -> List<Drawing> {
  drawings.map(it => Drawing { pieces: it.dots.map(x => dot(x)), is_sharp: sharp_name == it.name })
}

// Each list that one step can make, if `x` is the dot that it draws.
fn one_step_from(drawings: [Named], x: Int, new_name: Int) -> List<List<Named>> {
  var lists: List<List<Named>> = [drawings + [Named { name: new_name, dots: [x] }]]
  for at, it in drawings {
    rest = drawings[..at] + drawings[at + 1..]
    lists.push(rest)
    for to in 0..=rest.size { lists.push(rest[..to] + [it] + rest[to..]) }
    for dots in [it.dots + [x], [x]] {
      lists.push(rest[..at] + [Named { ..it, dots }] + rest[at..])
    }
  }

  lists
}

test "after any two steps in another tab, a toggle reaches its drawing or is said to be lost" {
  known = List.filled_by(each(1..=4), name => Named { name, dots: [name] })
  for halfway in one_step_from(known, 8, 8) {
    for theirs in one_step_from(halfway, 9, 9) {
      for it in known {
        both = merged(drawings_of(known), drawings_of(known, it.name), drawings_of(theirs))
        reached = if both.has_lost_toggle { none } else { some(it.name) }
        expect both.drawings == drawings_of(theirs, reached)
        if theirs.has(it) { expect not both.has_lost_toggle }
        if not theirs.any(other => other.name == it.name) { expect both.has_lost_toggle }
      }
    }
  }
}

test "among drawings that are alike, a toggle reaches its own or a twin, or is said to be lost" {
  kinds: List<List<Int>> = [[0], [0, 1], [1]]
  known = List.filled_by(3, name => Named { name, dots: kinds[each(0..3)] })
  for changed in one_step_from(known, 0, 8) + one_step_from(known, 1, 8) {
    for it in known {
      (before, toggled, after) =
        (drawings_of(known), drawings_of(known, it.name), drawings_of(changed))
      for both in [merged(before, toggled, after), merged(before, after, toggled)] {
        expected = if both.has_lost_toggle { after } else { drawings_of(changed, it.name) }
        expect pieces_of(both.drawings) == pieces_of(after)
        expect both.drawings.filter(one => one.is_sharp) == expected.filter(one => one.is_sharp)
        expect both.has_lost_toggle or expected != after
      }
    }
  }
}

test "each tab's new drawings are kept, with one copy of any that both made" {
  known = [thin(0)]
  cases: List<(List<Drawing>, List<Drawing>, List<Drawing>)> = [
    ([thin(0), thin(0)], [thin(0), thin(7)], [thin(0), thin(7), thin(0)]),
    ([thin(0), thin(0)], [thin(7)], [thin(7), thin(0)]),
    ([thin(0), thin(0)], [sharp(0)], [sharp(0), thin(0)]),
    ([thin(0), sharp(0)], [thin(0), thin(7)], [thin(0), thin(7), sharp(0)]),
    ([thin(0), thin(0)], [thin(0), thin(0)], [thin(0), thin(0)]),
    ([thin(0), thin(7)], [thin(0), thin(7), thin(8)], [thin(0), thin(7), thin(8)]),
    ([thin(0), sharp(7)], [thin(0), thin(7)], [thin(0), thin(7), sharp(7)]),
  ]
  for (mine, theirs, both) in cases {
    expect merged(known, mine, theirs) == Merger { drawings: both }
  }
}

type Id = Int where 0 <= it <= 3
type Step = add | draw | clear | close | reopen(Id) | remove(Id) | move(Id, Int)

test "no two drawings ever have the same id" (steps: List<Step>) {
  var lineup = lineup_of(2)
  for step in steps {
    match step {
      :add => lineup.add()
      :draw => lineup.add_piece(dot(9))
      :clear => lineup.replace_pieces([])
      :close => lineup.close()
      :reopen(id) => lineup.reopen(id)
      :remove(id) => lineup.remove(id)
      :move(id, to) => lineup.move(id, to)
    }

    expect Set.of(ids(lineup)).size == lineup.drawings.size
  }
}

test "six drawings that all share a piece are still told apart" {
  known = List.filled_by(6, name => Named { name, dots: [0, name + 1] })
  theirs = known[1..] + [Named { name: 8, dots: [0] }]
  both = merged(drawings_of(known), drawings_of(known, 2), drawings_of(theirs))
  expect both == Merger { drawings: drawings_of(theirs, 2) }
}
