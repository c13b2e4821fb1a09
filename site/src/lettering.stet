// Writes a typed word in capitals that are made of single strokes.
import ./outline { Placement }
import ./pond { Sketch }

// Any more would be too small for rings to draw.
pub const max_letters = 8

const letter_height = 10.0
const letter_gap = 2.6
const space_width = 2.0

// The word is as large as it can be within these, in the pond's units.
const most_width = 13_600.0
const most_height = 4200.0

pub type Refusal = too_long | unknown(Char)

// A letter's left edge is at 0, its top is at 0, and its foot is at 10.
table outline_of(letter: Char) -> Str? {
  'A'         => "0,10 3.5,0 7,10 | 1.2,6.7 5.8,6.7"
  'B'         => "0,10 0,0 3,0 ~5.4,0 5.4,2.4 ~5.4,4.8 3,4.8 0,4.8 | 3,4.8 ~6,4.8 6,7.4 ~6,10 3,10 0,10"
  'C'         => "7,1.3 ~6,0 4.2,0 ~0,0 0,5 ~0,10 4.2,10 ~6,10 7,8.7"
  'D'         => "0,0 0,10 2,10 ~6.5,10 6.5,5 ~6.5,0 2,0 0,0"
  'E'         => "5.5,0 0,0 0,10 5.5,10 | 0,5 4.5,5"
  'F'         => "5.5,0 0,0 0,10 | 0,5 4.5,5"
  'G'         => "7,1.3 ~6,0 4.2,0 ~0,0 0,5 ~0,10 4,10 ~7.3,10 7.3,5.5 4,5.5"
  'H'         => "0,0 0,10 | 6,0 6,10 | 0,5 6,5"
  'I'         => "0,0 0,10"
  'J'         => "4.6,0 4.6,7.5 ~4.6,10 2.3,10 ~0,10 0,7.5"
  'K'         => "0,0 0,10 | 5.6,0 0,6 | 1.8,4.1 6,10"
  'L'         => "0,0 0,10 5.2,10"
  'M'         => "0,10 0,0 4,7 8,0 8,10"
  'N'         => "0,10 0,0 6.4,10 6.4,0"
  'O'         => "4,0 ~0,0 0,5 ~0,10 4,10 ~8,10 8,5 ~8,0 4,0"
  'P'         => "0,10 0,0 3,0 ~5.8,0 5.8,2.8 ~5.8,5.6 3,5.6 0,5.6"
  'Q'         => "4,0 ~0,0 0,5 ~0,10 4,10 ~8,10 8,5 ~8,0 4,0 | 4.8,7 8,10.6"
  'R'         => "0,10 0,0 3,0 ~5.8,0 5.8,2.7 ~5.8,5.4 3,5.4 0,5.4 | 2.8,5.4 6,10"
  'S'         => "5.6,1.2 ~4.7,0 3,0 ~0.3,0 0.3,2.5 ~0.3,4.2 3,4.9 ~6,5.6 6,7.4 ~6,10 3,10 ~1,10 0,8.6"
  'T'         => "0,0 6.6,0 | 3.3,0 3.3,10"
  'U'         => "0,0 0,6.8 ~0,10 3.2,10 ~6.4,10 6.4,6.8 6.4,0"
  'V'         => "0,0 3.5,10 7,0"
  'W'         => "0,0 2.4,10 5,2 7.6,10 10,0"
  'X'         => "0,0 6.4,10 | 6.4,0 0,10"
  'Y'         => "0,0 3.3,5.4 6.6,0 | 3.3,5.4 3.3,10"
  'Z'         => "0,0 6,0 0,10 6,10"
  '0'         => "3,0 ~0,0 0,5 ~0,10 3,10 ~6,10 6,5 ~6,0 3,0"
  '1'         => "0,2 2.6,0 2.6,10"
  '2'         => "0.2,2.6 ~0.2,0 3,0 ~5.8,0 5.8,2.6 ~5.8,4 4,5.9 0,10 6,10"
  '3'         => "0.3,1.2 ~1.2,0 3,0 ~5.5,0 5.5,2.4 ~5.5,4.8 2.4,4.8 ~6,4.8 6,7.4 ~6,10 3,10 ~1,10 0,8.6"
  '4'         => "5,10 5,0 0,7 6.6,7"
  '5'         => "5.4,0 0.8,0 0.4,4.2 2.8,4 ~6,4 6,7 ~6,10 2.8,10 ~1,10 0,8.8"
  '6'         => "4.6,0 ~0,1 0,7 ~0,10 3,10 ~6,10 6,7 ~6,4 3,4 ~0,4 0,7"
  '7'         => "0,0 6,0 2,10"
  '8'         => "3,4.6 ~0.5,4.6 0.5,2.3 ~0.5,0 3,0 ~5.5,0 5.5,2.3 ~5.5,4.6 3,4.6 ~0,4.6 0,7.3 ~0,10 3,10 ~6,10 6,7.3 ~6,4.6 3,4.6"
  '9'         => "1.4,10 ~6,9 6,3 ~6,0 3,0 ~0,0 0,3 ~0,6 3,6 ~6,6 6,3"
  '!'         => "0,0 0,7 | 0,9.4 0,10"
  '?'         => "0,2.4 ~0,0 2.5,0 ~5,0 5,2.4 ~5,3.8 3.7,4.6 ~2.5,5.4 2.5,7 | 2.5,9.4 2.5,10"
  '.'         => "0,9.4 0,10"
  ','         => "0.6,9.2 0,11.2"
  '\'' or '’' => "0,0 0,2.6"
  '-'         => "0,5.5 4,5.5"
  '+'         => "0,5 6,5 | 3,2 3,8"
  else        => none
}

// The strokes of a word, in the middle of the pond.
pub fn write(word: Str) -> Sketch {
  if word.trim().char_count() > max_letters { fail Refusal.too_long }
  var placed = List<(Str, F64)>(), left = 0.0
  for letter in word.trim().upper_ascii().chars {
    if letter == ' ' {
      left += space_width + letter_gap
      continue
    }

    strokes = outline_of(letter) else fail Refusal.unknown(letter)
    placed.push((strokes, left))
    left += outline.width_of(strokes) + letter_gap
  }

  width = max(left - letter_gap, 1.0)
  scale = min(most_width / width, most_height / letter_height)
  margin = (F64(pond.width) - width * scale) / 2.0
  top = (F64(pond.height) - letter_height * scale) / 2.0
  placed.flat_map(((strokes, offset)) => {
    outline.trace(strokes, Placement { left: margin + offset * scale, top, scale })
  })
}

test "a word is centered, whatever its case and the spaces round it" {
  // An L is 5.2 wide and an I has no width, so with the gap they're 7.8 × 420 units.
  expect write(" Li ").map(stroke => stroke.map(point => (Int(point.x), Int(point.y))))
    == [[(6362, 2900), (6362, 7100), (8546, 7100)], [(9638, 2900), (9638, 7100)]]
}

test "the longest word of any letter stays clear of the edges" {
  for letter in "ABCDEFGHIJKLMNOPQRSTUVWXYZ0123456789!?.,'’-+".chars {
    points = write("{letter}".repeat(max_letters)).flat_map(stroke => stroke)
    expect points.size >= 16
    expect points.all(point => 1200 <= point.x <= 14_800 and 2900 <= point.y <= 7700)
  }
}

expect write("  ").is_empty()
expect write("raindrops") fails Refusal.too_long
expect write("café") fails Refusal.unknown('é')
