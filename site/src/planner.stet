// Works out where and when drops have to land to draw some sketches, one after another.
import math { tau }
import random
import ./cover { Candidate }
import ./marks { Mark, covers }
import ./pond { Sketch }
import ./rings { Ring }
import ./schedule { keeps_to_one_picture, narrowest, widest }

pub const max_drops = 3000

// This many rings on a line are enough to make it shine.
const coats = 8

// With any fewer, a dot couldn't get all of its coats.
const tries_per_mark = coats

// Even for a dot in a corner, a quarter of the drops land on the water, so this is plenty.
const most_misses = 100

// About half of the random radii are within this. So a mark with this much room on a side soon
// finds a ring that fits, and one with less could only have the very narrowest.
const least_room = narrowest + 90

// A ring that hugs a curve for more marks than this isn't tried. Such drops would all land in a
// huddle inside the curve, and trace a small copy of it long before the moment.
const longest_hug = 16

// Marks are spread out further if there would be more than this, so that a long scribble doesn't
// take long to plan.
const most_marks = 6000
const closest_spacing = 50.0

// Placing the marks takes a step for each spacing that the pen traveled, even over old line.
const most_steps = 200_000.0

// `picks` is in the order that they were picked. The marks are numbered through all the pictures,
// and `mark_counts` says how many each has. `is_coarse` says that they had to be spread out.
pub data Plan { picks: List<Candidate> = [], mark_counts: List<Size> = [], is_coarse: Bool = false }

// The pictures compete for the same drops, so a longer line gets more of them.
pub fn plan(sketches: [Sketch]) -> Plan {
  spec all_lines = lines_of(sketches, spacing_for(sketches))
  spec candidates = candidates_for(all_lines)

  claim result.mark_counts == all_lines.map(line => line.size)
  claim result.is_coarse == (spacing_for(sketches) != closest_spacing)
  claim cover.is_best_first(result.picks, candidates, coats)
  claim result.picks.size <= max_drops
  claim result.picks.size == max_drops or cover.none_beats(0, candidates, result.picks, coats)

  // Each drop draws one picture, which can be told from when it lands.
  claim every pick in result.picks {
    picture = schedule.picture_of(pick.drop)
    0 <= picture < sketches.size and draws(pick, picture, all_lines)
  }

  // No drop spoils another's picture, and the shower begins and ends with still water.
  claim every pick in result.picks { keeps_to_one_picture(pick.drop, sketches.size) }

  spacing = spacing_for(sketches)
  lines = lines_of(sketches, spacing)
  mark_counts: List<Size> = lines.map(line => line.size)
  picks = cover.pick_drops(candidates_for(lines), mark_counts.sum(), max_drops, coats)
  Plan { picks, mark_counts, is_coarse: spacing != closest_spacing }
}

// At this picture's moment, the drop has a ring of a fitting size. It's credited with just the
// marks of that picture that the ring then covers.
spec fn draws(candidate: Candidate, picture: Int, lines: [List<Mark>]) -> Bool {
  require 0 <= picture < lines.size

  radius = (schedule.exact_moment_of(picture) - candidate.drop.lands_at) * rings.speed
  narrowest <= radius <= widest
    and lists_covered(
      candidate.marks,
      Ring { center: candidate.drop.place, radius },
      lines[picture],
      lines[..picture].sum(line => line.size),
    )
}

// The numbers are those of the marks that the ring covers, and none is there twice.
spec fn lists_covered(numbers: [u32], ring: Ring, line: [Mark], first_mark: Int) -> Bool {
  (every number in numbers {
    first_mark <= number < first_mark + line.size and covers(ring, line[number - first_mark])
  })
    and (every i, mark in line {
      if covers(ring, mark) {
        any number in numbers { number == first_mark + i }
      }
    })
    and every i in 1..numbers.size { numbers[i - 1] < numbers[i] }
}

// The marks of each sketch.
fn lines_of(sketches: [Sketch], spacing: F64) -> List<List<Mark>> {
  claim result.size == sketches.size
  claim every i, sketch in sketches { result[i] == marks.marks_of(sketch, spacing) }

  sketches.map(sketch => marks.marks_of(sketch, spacing))
}

fn candidates_for(lines: [List<Mark>]) -> List<Candidate> {
  claim every candidate in result {
    any picture in 0..lines.size { draws(candidate, picture, lines) }
  }

  claim every picture in 0..lines.size {
    every candidate in candidates_to_draw(picture, lines) { result.has(candidate) }
  }

  var candidates = List<Candidate>()
  for picture in 0..lines.size {
    invariant every done in 0..picture {
      every candidate in candidates_to_draw(done, lines) { candidates.has(candidate) }
    }

    candidates.append(candidates_to_draw(picture, lines))
  }

  // The earlier of two equal candidates is picked, which mustn't always favor the first picture.
  var rng = random.new(2)
  rng.shuffle(edit candidates)
  candidates
}

fn candidates_to_draw(picture: Int, lines: [List<Mark>]) -> List<Candidate> {
  proved require 0 <= picture < lines.size
  claim every candidate in result { draws(candidate, picture, lines) }

  // A ring that's tried is left out only if it hugs the line.
  claim every ring in rings_to_try(lines[picture]) {
    first_mark = u32(lines[..picture].sum(earlier => earlier.size))
    if candidate_for(ring, schedule.moment_of(picture), lines[picture], first_mark) returns tried {
      result.has(tried) or longest_run(tried.marks) > longest_hug
    }
  }

  line = lines[picture]
  first_mark = u32(lines[..picture].sum(earlier => earlier.size))
  var candidates = List<Candidate>()
  for at, ring in rings_to_try(line) {
    invariant every done in rings_to_try(line)[..at] {
      if candidate_for(done, schedule.moment_of(picture), line, first_mark) returns tried {
        candidates.has(tried) or longest_run(tried.marks) > longest_hug
      }
    }

    candidate = candidate_for(ring, schedule.moment_of(picture), line, first_mark)
    if longest_run(candidate.marks) <= longest_hug { candidates.push(candidate) }
  }

  candidates
}

// Line that's gone over again adds length but no marks, so the marks have to be counted.
fn spacing_for(sketches: [Sketch]) -> F64 {
  length = sketches.sum(sketch => sketch.sum(stroke => marks.length_of(stroke)))
  wide_enough = max(closest_spacing, length / F64(most_marks))
  var spacing = max(closest_spacing, length / most_steps)
  while spacing < wide_enough {
    if sketches.sum(sketch => marks.marks_of(sketch, spacing).size) <= most_marks { return spacing }
    spacing *= 1.2
  }

  wide_enough
}

// Rings of many sizes that touch the line, from either side. The seed is fixed, so a sketch always
// gets the same rain.
fn rings_to_try(line: [Mark]) -> List<Ring> {
  claim every ring in result { narrowest <= ring.radius <= widest }

  var rng = random.new(1)
  var found = List<Ring>()
  for mark in line {
    for side in 0..tries_per_mark {
      if ring_touching(mark, side, edit rng) is some(ring) { found.push(ring) }
    }
  }

  found
}

// If a ring's drop would miss the water, another is tried, from the other side. That isn't done
// where only the very narrowest rings would fit, since eight of those would pile up and shine.
fn ring_touching(mark: Mark, first_side: Int, edit rng: random.Rng) -> Ring? {
  claim if result is some(ring) { narrowest <= ring.radius <= widest }

  for side in first_side..first_side + most_misses {
    radius = random_radius(edit rng)
    angle = if mark.is_point() { rng.float() * tau } else { across(mark, side) }
    if mark.place.moved(F64(radius), angle) is some(center) { return Ring { center, radius } }
    if is_cramped(mark) { break }
  }

  none
}

// The way that's square to the line, on its even or its odd side.
fn across(mark: Mark, side: Int) -> F64 {
  mark.angle() + (if side % 2 == 0 { 0.25 * tau } else { -0.25 * tau })
}

// This is so only where a line runs into a corner of the pond.
fn is_cramped(mark: Mark) -> Bool {
  [0, 1].all(side => mark.place.moved(F64(least_room), across(mark, side)) is none)
}

// A wide ring lies along more of a straight line, and so tends to be picked. If they weren't
// scarce, all the drops would land in one burst, which doesn't look like rain.
fn random_radius(edit rng: random.Rng) -> Int {
  range = widest - narrowest
  narrowest + (F64(range) * rng.float().powi(5)).to_int_clamped(0, range)
}

fn candidate_for(ring: Ring, moment: Int, line: [Mark], first_mark: u32) -> Candidate {
  // A drop is credited with just the marks that its ring covers when the moment comes.
  claim result.drop.ring_at(moment) == ring
  claim lists_covered(result.marks, ring, line, first_mark)

  var covered = List<u32>()
  for i, mark in line {
    if covers(ring, mark) { covered.push(first_mark + u32(i)) }
  }

  Candidate { drop: ring.drop_for(moment), marks: covered }
}

// The most marks that come one after another.
fn longest_run(numbers: [u32]) -> Int {
  var longest = 0, run = 0
  for i, number in numbers {
    run = if i > 0 and number == numbers[i - 1] + 1 { run + 1 } else { 1 }
    longest = max(longest, run)
  }

  longest
}

expect longest_run([]) == 0
expect longest_run([1, 2, 5, 6, 7, 9]) == 3
