import ./lineup { dot, sharp, thin }

test "a toggle in one tab is kept with whatever the other did, and doubles nothing" {
  (known, toggled) = ([sharp(0), thin(1), thin(2)], [thin(0), sharp(1), thin(2)])
  cases: List<(List<Drawing>, List<Drawing>)> = [
    ([sharp(0), thin(1), sharp(2)], [thin(0), sharp(1), sharp(2)]),
    ([thin(0), sharp(1), thin(2)], [thin(0), sharp(1), thin(2)]),
    ([sharp(0), thin(7), thin(2)], [thin(0), sharp(7), thin(2)]),
    ([thin(2), sharp(0), thin(1)], [thin(2), thin(0), sharp(1)]),
    ([sharp(0), thin(2)], [thin(0), thin(2)]),
    ([sharp(0), thin(2), thin(7)], [thin(0), thin(2), thin(7)]),
    ([sharp(0), thin(1), thin(2), sharp(7)], [thin(0), sharp(1), thin(2), sharp(7)]),
  ]
  for (changed, both) in cases {
    expect merged(known, toggled, changed).drawings == both
    expect merged(known, changed, toggled).drawings == both
  }
}

test "a toggle on one of two drawings that are alike stays on that one" {
  (known, toggled, added) = ([thin(0), thin(0)], [thin(0), sharp(0)], [thin(0), thin(0), thin(7)])
  both: List<Drawing> = [thin(0), sharp(0), thin(7)]
  expect merged(known, toggled, added) == Merger { drawings: both }
  expect merged(known, added, toggled) == Merger { drawings: both }
}

// A plain model of a tab's list, in which a drawing keeps its name whatever is done to it.
data Named { name: Int, dots: List<Int> }

fn drawings_of(drawings: [Named], sharp_name: Int? = none) -> List<Drawing> {
  drawings.map(it => Drawing { pieces: it.dots.map(x => dot(x)), is_sharp: sharp_name == it.name })
}

// Each list that one step can make, if `x` is the dot that it draws.
fn one_step_from(drawings: [Named], x: Int, new_name: Int) -> List<List<Named>> {
  var lists: List<List<Named>> = [drawings + [Named { name: new_name, dots: [x] }]]
  for at, it in drawings {
    rest = drawings[..at] + drawings[at + 1..]
    lists.push(rest)
    for to in 0..=rest.size { lists.push(rest[..to] + [it] + rest[to..]) }
    for dots in [it.dots + [x], [x]] {
      lists.push(rest[..at] + [Named { ..it, dots }] + rest[at..])
    }
  }

  lists
}

test "after any two steps in another tab, a toggle reaches its drawing or is said to be lost" {
  known = List.filled_by(each(1..=4), name => Named { name, dots: [name] })
  for halfway in one_step_from(known, 8, 8) {
    for theirs in one_step_from(halfway, 9, 9) {
      for it in known {
        both = merged(drawings_of(known), drawings_of(known, it.name), drawings_of(theirs))
        reached = if both.has_lost_toggle { none } else { some(it.name) }
        expect both.drawings == drawings_of(theirs, reached)
        if theirs.has(it) { expect not both.has_lost_toggle }
        if not theirs.any(other => other.name == it.name) { expect both.has_lost_toggle }
      }
    }
  }
}

test "among drawings that are alike, a toggle reaches its own or a twin, or is said to be lost" {
  kinds: List<List<Int>> = [[0], [0, 1], [1]]
  known = List.filled_by(3, name => Named { name, dots: kinds[each(0..3)] })
  for changed in one_step_from(known, 0, 8) + one_step_from(known, 1, 8) {
    for it in known {
      (before, toggled, after) =
        (drawings_of(known), drawings_of(known, it.name), drawings_of(changed))
      for both in [merged(before, toggled, after), merged(before, after, toggled)] {
        expected = if both.has_lost_toggle { after } else { drawings_of(changed, it.name) }
        expect pieces_of(both.drawings) == pieces_of(after)
        expect both.drawings.filter(one => one.is_sharp) == expected.filter(one => one.is_sharp)
        expect both.has_lost_toggle or expected != after
      }
    }
  }
}

test "each tab's new drawings are kept, with one copy of any that both made" {
  known = [thin(0)]
  cases: List<(List<Drawing>, List<Drawing>, List<Drawing>)> = [
    ([thin(0), thin(0)], [thin(0), thin(7)], [thin(0), thin(7), thin(0)]),
    ([thin(0), thin(0)], [thin(7)], [thin(7), thin(0)]),
    ([thin(0), thin(0)], [sharp(0)], [sharp(0), thin(0)]),
    ([thin(0), sharp(0)], [thin(0), thin(7)], [thin(0), thin(7), sharp(0)]),
    ([thin(0), thin(0)], [thin(0), thin(0)], [thin(0), thin(0)]),
    ([thin(0), thin(7)], [thin(0), thin(7), thin(8)], [thin(0), thin(7), thin(8)]),
    ([thin(0), sharp(7)], [thin(0), thin(7)], [thin(0), thin(7), sharp(7)]),
  ]
  for (mine, theirs, both) in cases {
    expect merged(known, mine, theirs) == Merger { drawings: both }
  }
}

test "six drawings that all share a piece are still told apart" {
  known = List.filled_by(6, name => Named { name, dots: [0, name + 1] })
  theirs = known[1..] + [Named { name: 8, dots: [0] }]
  both = merged(drawings_of(known), drawings_of(known, 2), drawings_of(theirs))
  expect both == Merger { drawings: drawings_of(theirs, 2) }
}
