import ./cover { Candidate }
import ./pond { Point, Sketch }
import ./schedule
import ./sketches { at, sample }

const corner: Sketch = [[at(5000, 3000), at(5000, 6000), at(8000, 6000)]]
const slash: Sketch = [[at(9000, 7000), at(12_000, 3000)], [at(3000, 3000)]]

test "coverage counts only the drops that are allowed, picture by picture" {
  drop = Drop { place: at(0, 0), lands_at: 0 }
  picks = [[0, 1], [1], [3, 4], [2]].map(marks => Candidate { drop, marks: marks.map(n => u32(n)) })
  shower = Shower(Plan { picks, mark_counts: [3, 2] }, 3)
  expect shower.pictures.map(picture => (picture.percent(), picture.depth()))
    == [(66, 1.0), (100, 1.0)]
  expect shower.pictures.map(picture => Int(picture.drops)) == [2, 1]
  expect shower.overall() == Coverage { drops: 3, marks: 5, touched: 4, layers: 5 }
}

test "with nothing drawn, nothing falls" {
  shower = Shower(planner.plan([]), 100)
  expect shower.drops.is_empty() and shower.overall().percent() == 0
  expect shower.overall().depth() == 0.0
}

// How many rings pass through a place, by plain geometry that the planner doesn't share.
fn rings_through(shower: Shower, place: Point, time: Int) -> Int {
  shower.drops.count(
    drop => (drop.place.distance_to(place) - F64(time - drop.lands_at)).abs() <= 21.0
  )
}

test "the rings gather on each sketch at its own moment, and not just before or after" {
  shower = Shower(planner.plan([corner, slash]), 3000)
  on_corner = List.filled_by(12, i => at(5000, 3100 + 250 * i))
    + List.filled_by(12, i => at(5100 + 250 * i, 6000))
  on_slash = List.filled_by(20, i => at(9000 + 150 * i, 7000 - 200 * i)) + [at(3000, 3000)]
  for (places, moment) in [(on_corner, 3600), (on_slash, 7500)] {
    expect places.all(place => rings_through(shower, place, moment) >= 7)
    for offset in [-3900, -400, 400, 3900] {
      expect places.sum(place => rings_through(shower, place, moment + offset)) < 3 * places.size
    }
  }
}

test "a few drops are shared between the pictures, and more never cover less" {
  plan = planner.plan([corner, slash])
  expect Shower(plan, 8).pictures.all(picture => 20 < picture.percent() < 100)

  // While there's plenty of bare line, no ring is wasted on any that's covered.
  expect Shower(plan, 8).overall().layers == Shower(plan, 8).overall().touched
  percents = [0, 1, 5, 10, 20, 60].map(allowed => Shower(plan, allowed).overall().percent())
  expect percents == percents.sorted() and percents[0] == 0 and percents[5] == 100
}

test "any strokes get a plan whose drops fall within the shower" (
  from: Point,
  to: Point,
  allowed: u8,
) {
  // A twentieth of the way is enough, and keeps the test quick.
  near = at(from.x + (to.x - from.x) / 20, from.y + (to.y - from.y) / 20)
  shower = Shower(planner.plan([[[from, near]], [[to], []]]), allowed)
  expect shower.drops.size <= allowed
  expect rings.rings_at(shower.drops, 0).is_empty()
  expect rings.rings_at(shower.drops, schedule.duration_of(2)).is_empty()
}

test "scribbling on one spot needs only a few drops" {
  scribble = List.filled_by(1500, i => at(8000, 5000 + 200 * (i % 2)))
  plan = planner.plan([[scribble]])
  expect plan.mark_counts.sum() < 10 and Shower(plan, 3000).overall().percent() == 100
}

test "six huge scribbles get 3,000 drops and no more, and each gets its share" {
  set_time_limit(120s)
  scribble = List.filled_by(40, i => at(1000 + 14_000 * (i % 2), 500 + 230 * i))
  shower = Shower(planner.plan(List.filled(6, [scribble])), 9999)
  expect shower.drops.size == 3000 and shower.pictures.all(picture => 400 < picture.drops < 600)
}

test "a dot by the edge gets all of its rings" {
  shower = Shower(planner.plan([[[at(150, 300)]]]), 3000)
  expect rings_through(shower, at(150, 300), 3600) == 8
}

pub fn counts(shower: Shower) -> List<Int> { shower.pictures.map(picture => Int(picture.drops)) }

test "sharp pictures get all of their drops, and the others share the rest" {
  plan = planner.plan(sample)
  expect counts(Shower(plan, 1549, [1])) == [438, 613, 498]
  expect counts(Shower(plan, 800)) == [221, 322, 257]
  expect counts(Shower(plan, 800, [1])) == [85, 613, 102]
  expect counts(Shower(plan, 1200, [1])) == [272, 613, 315]
  expect counts(Shower(plan, 1200, [1, 2])) == [89, 613, 498]
}

test "sharp pictures that need more than the limit share just that" {
  plan = planner.plan(sample)
  expect counts(Shower(plan, 614, [1])).sum() == 614 and counts(Shower(plan, 614, [1]))[1] == 613
  for allowed in [1, 612, 613] { expect counts(Shower(plan, allowed, [1])) == [0, allowed, 0] }
  expect counts(Shower(plan, 579, [1, 2])) == [0, 322, 257]
  expect Shower(plan, 579, [1, 2]).sharp_need == 1111
  expect Shower(plan, 800, [0, 1, 2]).drops == Shower(plan, 800).drops
}

type Picture = Int where 0 <= it < 4
type Few = Int where 0 <= it <= 40

// Four pictures of one mark each, with a different drop for each of these.
fn plan_of(pictures: [Picture]) -> Plan {
  picks = List.filled_by(pictures.size, i => {
    ring = Ring { center: at(i % 16_000, 0), radius: if i % 2 == 0 { 300 } else { 3400 } }
    Candidate { drop: ring.drop_for(schedule.moment_of(pictures[i])), marks: [u32(pictures[i])] }
  })

  Plan { picks, mark_counts: [1, 1, 1, 1] }
}

test "the drops are those that a plain sort would put first" (
  pictures: List<Picture>,
  allowed: Few,
  sharp: List<Picture>,
) {
  plan = plan_of(pictures)
  queue = List.filled_by(pictures.size, i => Int(i)).sorted_by(i => not sharp.has(pictures[i]))
  falling = queue[..min(allowed, queue.size)].sorted()
  shower = Shower(plan, allowed, sharp.map(picture => Int(picture)))
  expect shower.drops == falling.map(i => plan.picks[i].drop)
  expect counts(shower) == [0, 1, 2, 3].map(picture => falling.count(i => pictures[i] == picture))
}
