// Works out where and when drops have to land to draw some sketches, one after another.
import math { tau }
import random
import ./cover { Candidate }
import ./marks { Mark, covers }
import ./pond { Sketch }
import ./rings { Ring }
import ./schedule { narrowest, widest }

pub const max_drops = 3000

// This many rings on a line are enough to make it shine.
const coats = 8

// With any fewer, a dot couldn't get all of its coats.
const tries_per_mark = coats

// A ring that hugs a curve for more marks than this isn't tried. Such drops would all land in a
// huddle inside the curve, and trace a small copy of it long before the moment.
const longest_hug = 16

// Marks are spread out further if there would be more than this, so that a long scribble doesn't
// take long to plan.
const most_marks = 6000.0
const closest_spacing = 50.0

// `picks` is in the order that they were picked. The marks are numbered through all the pictures,
// and `mark_counts` says how many each has.
pub data Plan { picks: List<Candidate> = [], mark_counts: List<Size> = [] }

// The pictures compete for the same drops, so a longer line gets more of them.
pub fn plan(sketches: [Sketch]) -> Plan {
  spacing = spacing_for(sketches)
  var candidates = List<Candidate>(), mark_counts = List<Size>()
  for picture, sketch in sketches {
    line = marks.marks_of(sketch, spacing)
    first_mark = u32(mark_counts.sum())
    for ring in rings_to_try(line) {
      candidate = candidate_for(ring, schedule.moment_of(picture), line, first_mark)
      if longest_run(candidate.marks) <= longest_hug { candidates.push(candidate) }
    }

    mark_counts.push(line.size)
  }

  // The earlier of two equal candidates is picked, which mustn't always favor the first picture.
  var rng = random.new(2)
  rng.shuffle(edit candidates)
  Plan { picks: cover.pick_drops(candidates, mark_counts.sum(), max_drops, coats), mark_counts }
}

fn spacing_for(sketches: [Sketch]) -> F64 {
  length = sketches.sum(sketch => sketch.sum(stroke => marks.length_of(stroke)))
  max(closest_spacing, length / most_marks)
}

// Rings of many sizes that touch the line, from either side. The seed is fixed, so a sketch always
// gets the same rain.
fn rings_to_try(line: [Mark]) -> List<Ring> {
  claim every ring in result { narrowest <= ring.radius <= widest }

  var rng = random.new(1)
  var found = List<Ring>()
  for mark in line {
    for attempt in 0..tries_per_mark {
      radius = random_radius(edit rng)
      side = if attempt % 2 == 0 { 0.25 * tau } else { -0.25 * tau }
      angle = if mark.is_point() { rng.float() * tau } else { mark.angle() + side }
      if mark.place.moved(F64(radius), angle) is some(center) {
        found.push(Ring { center, radius })
      }
    }
  }

  found
}

// A wide ring lies along more of a straight line, and so tends to be picked. If they weren't
// scarce, all the drops would land in one burst, which doesn't look like rain.
fn random_radius(edit rng: random.Rng) -> Int {
  range = widest - narrowest
  narrowest + (F64(range) * rng.float().powi(5)).to_int_clamped(0, range)
}

fn candidate_for(ring: Ring, moment: Int, line: [Mark], first_mark: u32) -> Candidate {
  // A drop is credited with just the marks that its ring covers when the moment comes.
  claim result.drop.ring_at(moment) == ring
  claim every number in result.marks {
    first_mark <= number < first_mark + line.size and covers(ring, line[number - first_mark])
  }

  claim every i, mark in line {
    if covers(ring, mark) {
      any number in result.marks { number == first_mark + i }
    }
  }

  var covered = List<u32>()
  for i, mark in line {
    if covers(ring, mark) { covered.push(first_mark + u32(i)) }
  }

  Candidate { drop: ring.drop_for(moment), marks: covered }
}

// The most marks that come one after another.
fn longest_run(numbers: [u32]) -> Int {
  var longest = 0, run = 0
  for i, number in numbers {
    run = if i > 0 and number == numbers[i - 1] + 1 { run + 1 } else { 1 }
    longest = max(longest, run)
  }

  longest
}

expect longest_run([]) == 0
expect longest_run([1, 2, 5, 6, 7, 9]) == 3
