import ./sketches { sample }
import ./lettering

// Counts every candidate again, with no ceilings.
fn most_supplied(left: [Candidate], depths: [Int], coat: Int) -> Int {
  var most = 0
  for candidate in left {
    most = max(most, candidate.marks.count(mark => depths[mark] < coat))
  }

  most
}

// The sample needs well over a thousand drops, and every coat.
test "every drop of a real plan is the best that's left, by a plain recount" {
  planned = plan(sample)
  var left = candidates_for(lines_of(sample, 50.0))
  var depths = List.filled(planned.mark_counts.sum(), 0), coat = 1
  for pick in planned.picks {
    while coat < 8 and most_supplied(left, depths, coat) == 0 { coat += 1 }
    supply = pick.marks.count(mark => depths[mark] < coat)
    expect supply > 0 and supply == most_supplied(left, depths, coat)
    _ = left.swap_remove(left.find(pick) else panic("that drop wasn't a candidate"))
    for mark in pick.marks { depths[mark] += 1 }
  }

  expect planned.picks.size > 1000 and most_supplied(left, depths, 8) == 0
}

// How far the mark is from the drop's ring, and at how many degrees they cross, by plain geometry
// that the planner doesn't share.
fn miss_and_angle(drop: rings.Drop, time: Int, mark: Mark) -> (F64, F64) {
  (x, y) = (F64(mark.place.x - drop.place.x), F64(mark.place.y - drop.place.y))
  miss = (x.hypot(y) - F64(time - drop.lands_at)).abs()
  if mark.dx == 0 and mark.dy == 0 { return (miss, 0.0) }
  (miss, ((y.atan2(x) - F64(mark.dy).atan2(F64(mark.dx))).cos().abs()).asin().to_degrees())
}

test "each drop of a real plan is credited with the line that its ring lies along, and no other" {
  var timed_marks = List<(Int, Mark)>()
  for picture, sketch in sample {
    moment = [3600, 7500, 11_400][picture]
    for mark in marks.marks_of(sketch, 50.0) { timed_marks.push((moment, mark)) }
  }

  for pick in plan(sample).picks {
    for number, (moment, mark) in timed_marks {
      (miss, angle) = miss_and_angle(pick.drop, moment, mark)
      is_on_water = 0 <= moment - pick.drop.lands_at < 4200
      if pick.marks.has(u32(number)) {
        expect is_on_water and miss <= 20.0 and angle < 19.0
      } else {
        expect not is_on_water or miss > 20.0 or angle > 16.0
      }
    }
  }
}

type Inset = Int where 0 <= it <= 1000
type ShortStroke = List<(Inset, Inset)> where 1 <= it.size <= 3

// A small ring along the mark could have its drop on the water. That's so for a dot anywhere, and
// for all line but the last bit that runs into a corner of the pond.
fn has_room(mark: Mark) -> Bool {
  [4, -4].any(side => {
    0 <= mark.place.x + side * mark.dy <= 16_000 and 0 <= mark.place.y - side * mark.dx <= 10_000
  })
}

test "every mark that has room for a ring gets eight, even by an edge or in a corner" (
  insets: ShortStroke,
) {
  (left, top) = (each(0, 7500, 15_000), each(0, 4500, 9000))
  sketch: Sketch = [insets.map(((x, y)) => pond.Point { x: left + x, y: top + y })]
  picks = plan([sketch]).picks
  for number, mark in marks.marks_of(sketch, 50.0) {
    if has_room(mark) { expect picks.count(pick => pick.marks.has(u32(number))) >= 8 }
  }
}

test "going over one line again and again doesn't make another drawing coarser" {
  word = lettering.write("raindrop")
  retraced = List.filled_by(100, i => pond.Point { x: 2000 + 12_000 * (i % 2), y: 5000 })
  expect plan([word, [retraced]]).mark_counts[0] == plan([word]).mark_counts[0]
}

type FewPoints = List<pond.Point> where 2 <= it.size <= 3
type Passes = Int where 1 <= it <= 60

test "a little line is marked closely, however often it's gone over" (
  stroke: FewPoints,
  passes: Passes,
) {
  there_and_back = List.filled(passes, stroke + stroke.reversed()).flat_map(pass => pass)
  expect spacing_for([[there_and_back]]) == 50.0
  expect spacing_for(List.filled(2, List.filled(passes, stroke))) == 50.0
}

test "a great deal of line gets nearly as many marks as there's time for, and no more" {
  rows = each(25, 40, 300)
  scribble = List.filled_by(rows, i => pond.Point { x: 16_000 * (i % 2), y: 10_000 * i / rows })
  sketches: List<Sketch> = [List.filled(each(1, 4), scribble)]
  count = lines_of(sketches, spacing_for(sketches)).sum(line => line.size)
  expect 4500 < count <= 6001
}
