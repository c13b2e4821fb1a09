pub fn dot(x: pond.X) -> Piece { Piece.of([[pond.Point { x, y: 0 }]]) }

pub fn thin(x: pond.X) -> Drawing { Drawing { pieces: [dot(x)] } }
pub fn sharp(x: pond.X) -> Drawing { Drawing { pieces: [dot(x)], is_sharp: true } }

// Drawings with the ids 0, 1 and so on, each of which is a dot at its id. The last is open.
fn lineup_of(count: Int) -> Lineup {
  var lineup = Lineup()
  for x in 0..count {
    lineup.add()
    lineup.add_piece(dot(x))
  }

  lineup
}

fn ids(lineup: Lineup) -> List<Int> { lineup.drawings.map(drawing => drawing.id) }

test "adding twice makes one blank, which is dropped if it stays blank" {
  var lineup = lineup_of(2)
  lineup.add()
  lineup.add()
  expect ids(lineup) == [0, 1, 2] and lineup.drawn() == [thin(0), thin(1)]
  lineup.reopen(0)
  expect ids(lineup) == [0, 1] and lineup.open_pieces() == [dot(0)]
}

test "there's no seventh drawing" {
  var lineup = lineup_of(6)
  lineup.close()
  lineup.add()
  expect lineup.drawings.size == 6 and lineup.open is none
}

test "the open drawing stays open when others are moved or removed" {
  var lineup = lineup_of(4)
  lineup.reopen(2)
  lineup.move(0, 3)
  expect ids(lineup) == [1, 2, 3, 0] and lineup.open_pieces() == [dot(2)]
  lineup.remove(1)
  lineup.move(2, 1)
  expect ids(lineup) == [3, 2, 0] and lineup.open_pieces() == [dot(2)]
  lineup.remove(2)
  expect ids(lineup) == [3, 0] and lineup.open is none
}

test "removing the last drawing leaves still water to sketch on" {
  var lineup = lineup_of(1)
  lineup.close()
  lineup.remove(0)
  lineup.close()
  expect lineup == Lineup()
}

test "a drawing stays sharp when it's cleared, redrawn and moved, and a new one isn't" {
  var lineup = Lineup.of([thin(0), sharp(1)])
  lineup.reopen(1)
  lineup.replace_pieces([])
  lineup.add_piece(dot(7))
  lineup.move(1, 0)
  lineup.add()
  lineup.add_piece(dot(8))
  expect lineup.drawn() == [sharp(7), thin(0), thin(8)]
  lineup.keep_sharp(1, false)
  lineup.keep_sharp(0, true)
  expect lineup.drawn() == [thin(7), sharp(0), thin(8)]
}

type Id = Int where 0 <= it <= 3
type Step = add | draw | clear | close | reopen(Id) | remove(Id) | move(Id, Int)

test "no two drawings ever have the same id" (steps: List<Step>) {
  var lineup = lineup_of(2)
  for step in steps {
    match step {
      :add => lineup.add()
      :draw => lineup.add_piece(dot(9))
      :clear => lineup.replace_pieces([])
      :close => lineup.close()
      :reopen(id) => lineup.reopen(id)
      :remove(id) => lineup.remove(id)
      :move(id, to) => lineup.move(id, to)
    }

    expect Set.of(ids(lineup)).size == lineup.drawings.size
  }
}
