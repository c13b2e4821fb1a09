// Writes a typed text in capitals that are made of single strokes.
import json { Json }
import ./outline { Placement }
import ./pond { Sketch }

// Any more would be too small for rings to draw.
pub const line_length = 12
pub const max_lines = 3

const letter_height = 10.0
const letter_gap = 2.6
const space_width = 2.0

// This much is clear between the tails of one line and the accents of the next.
const line_gap = 5.0

// The text is as large as it can be within these, in the pond's units.
const most_width = 13_600.0
const most_height = 7600.0
const most_letter_height = 4200.0

pub type Refusal = long_word | too_many_lines | unknown(Char)

// `text` is in capitals, and `letter_height` is in the pond's units.
pub data Words { text: Text, letter_height: pond.Y }
pub Words is Json

// A letter's left edge is at 0, its top is at 0, and its foot is at 10.
table outline_of(letter: Char) -> Str? {
  'A'         => "0,10 3.5,0 7,10 | 1.2,6.7 5.8,6.7"
  'B'         => "0,10 0,0 3,0 ~5.4,0 5.4,2.4 ~5.4,4.8 3,4.8 0,4.8 | 3,4.8 ~6,4.8 6,7.4 ~6,10 3,10 0,10"
  'C'         => "7,1.3 ~6,0 4.2,0 ~0,0 0,5 ~0,10 4.2,10 ~6,10 7,8.7"
  'D'         => "0,0 0,10 2,10 ~6.5,10 6.5,5 ~6.5,0 2,0 0,0"
  'E'         => "5.5,0 0,0 0,10 5.5,10 | 0,5 4.5,5"
  'F'         => "5.5,0 0,0 0,10 | 0,5 4.5,5"
  'G'         => "7,1.3 ~6,0 4.2,0 ~0,0 0,5 ~0,10 4,10 ~7.3,10 7.3,5.5 4,5.5"
  'H'         => "0,0 0,10 | 6,0 6,10 | 0,5 6,5"
  'I'         => "0,0 0,10"
  'J'         => "4.6,0 4.6,7.5 ~4.6,10 2.3,10 ~0,10 0,7.5"
  'K'         => "0,0 0,10 | 5.6,0 0,6 | 1.8,4.1 6,10"
  'L'         => "0,0 0,10 5.2,10"
  'M'         => "0,10 0,0 4,7 8,0 8,10"
  'N'         => "0,10 0,0 6.4,10 6.4,0"
  'O'         => "4,0 ~0,0 0,5 ~0,10 4,10 ~8,10 8,5 ~8,0 4,0"
  'P'         => "0,10 0,0 3,0 ~5.8,0 5.8,2.8 ~5.8,5.6 3,5.6 0,5.6"
  'Q'         => "4,0 ~0,0 0,5 ~0,10 4,10 ~8,10 8,5 ~8,0 4,0 | 4.8,7 8,10.6"
  'R'         => "0,10 0,0 3,0 ~5.8,0 5.8,2.7 ~5.8,5.4 3,5.4 0,5.4 | 2.8,5.4 6,10"
  'S'         => "5.6,1.2 ~4.7,0 3,0 ~0.3,0 0.3,2.5 ~0.3,4.2 3,4.9 ~6,5.6 6,7.4 ~6,10 3,10 ~1,10 0,8.6"
  'T'         => "0,0 6.6,0 | 3.3,0 3.3,10"
  'U'         => "0,0 0,6.8 ~0,10 3.2,10 ~6.4,10 6.4,6.8 6.4,0"
  'V'         => "0,0 3.5,10 7,0"
  'W'         => "0,0 2.4,10 5,2 7.6,10 10,0"
  'X'         => "0,0 6.4,10 | 6.4,0 0,10"
  'Y'         => "0,0 3.3,5.4 6.6,0 | 3.3,5.4 3.3,10"
  'Z'         => "0,0 6,0 0,10 6,10"
  '0'         => "3,0 ~0,0 0,5 ~0,10 3,10 ~6,10 6,5 ~6,0 3,0"
  '1'         => "0,2 2.6,0 2.6,10"
  '2'         => "0.2,2.6 ~0.2,0 3,0 ~5.8,0 5.8,2.6 ~5.8,4 4,5.9 0,10 6,10"
  '3'         => "0.3,1.2 ~1.2,0 3,0 ~5.5,0 5.5,2.4 ~5.5,4.8 2.4,4.8 ~6,4.8 6,7.4 ~6,10 3,10 ~1,10 0,8.6"
  '4'         => "5,10 5,0 0,7 6.6,7"
  '5'         => "5.4,0 0.8,0 0.4,4.2 2.8,4 ~6,4 6,7 ~6,10 2.8,10 ~1,10 0,8.8"
  '6'         => "4.6,0 ~0,1 0,7 ~0,10 3,10 ~6,10 6,7 ~6,4 3,4 ~0,4 0,7"
  '7'         => "0,0 6,0 2,10"
  '8'         => "3,4.6 ~0.5,4.6 0.5,2.3 ~0.5,0 3,0 ~5.5,0 5.5,2.3 ~5.5,4.6 3,4.6 ~0,4.6 0,7.3 ~0,10 3,10 ~6,10 6,7.3 ~6,4.6 3,4.6"
  '9'         => "1.4,10 ~6,9 6,3 ~6,0 3,0 ~0,0 0,3 ~0,6 3,6 ~6,6 6,3"
  '!'         => "0,0 0,7 | 0,9.4 0,10"
  '?'         => "0,2.4 ~0,0 2.5,0 ~5,0 5,2.4 ~5,3.8 3.7,4.6 ~2.5,5.4 2.5,7 | 2.5,9.4 2.5,10"
  '.'         => "0,9.4 0,10"
  ','         => "0.6,9.2 0,11.2"
  '\'' or '’' => "0,0 0,2.6"
  '-'         => "0,5.5 4,5.5"
  '+'         => "0,5 6,5 | 3,2 3,8"
  else        => none
}

// Each of an accent's `letters` is the one at the same place in `bases`, with the accent on it.
// Some text has that base and then `mark` instead.
table Accent | letters: Str | bases: Str | mark: Char | outline: Str {
  grave      | "ÀÈÌÒÙ"      | "AEIOU"    | '\u{300}'  | "0,-3.6 2.4,-1.4"
  acute      | "ÁÉÍÓÚÝ"     | "AEIOUY"   | '\u{301}'  | "0,-1.4 2.4,-3.6"
  circumflex | "ÂÊÎÔÛ"      | "AEIOU"    | '\u{302}'  | "0,-1.4 2,-3.6 4,-1.4"
  tilde      | "ÃÑÕ"        | "ANO"      | '\u{303}'  | "0,-1.6 ~0.2,-3.2 1.3,-3.2 3.7,-1.6 ~4.8,-1.6 5,-3.2"
  diaeresis  | "ÄËÏÖÜ"      | "AEIOU"    | '\u{308}'  | "0,-3 0,-1.6 | 3,-3 3,-1.6"
  ring       | "Å"          | "A"        | '\u{30a}'  | "1.3,-3.6 ~0,-3.6 0,-2.3 ~0,-1 1.3,-1 ~2.6,-1 2.6,-2.3 ~2.6,-3.6 1.3,-3.6"
  cedilla    | "Ç"          | "C"        | '\u{327}'  | "1.7,10 1.2,11.1 ~2.7,11.1 2.7,12 ~2.7,12.9 1.2,12.9 0,12.9"
}

data Accented { letter: Char, base: Char, accent: Accent }

const accented: List<Accented> = Accent.all.flat_map(accent => {
  var found = List<Accented>()
  for letter in accent.letters.chars {
    found.push(Accented { letter, base: Char(accent.bases[found.size]), accent })
  }

  found
})

// A capital's outline, and its accent's if it has one.
fn outlines_of(letter: Char) -> List<Str>? {
  found = accented.first_where(it => it.letter == letter) else return [try outline_of(letter)]
  [try outline_of(found.base), found.accent.outline]
}

fn capitals(text: Str) -> Text {
  var written = text.trim().upper_ascii()
  for it in accented {
    // A small letter comes this far after its capital, as in ASCII.
    small = Char(u8(Int(it.letter) + 32))
    written =
      written.replace("{small}", "{it.letter}").replace("{it.base}{it.accent.mark}", "{it.letter}")
  }

  written
}

// Each line takes as many words as fit. The spaces at a break are dropped, and the others are kept.
fn break_lines(text: Str) -> List<Text> {
  var lines = List<Text>(), gap = " "
  for word in text.split(' ') {
    if word.is_empty() {
      gap.add(" ")
      continue
    }

    if word.char_count() > line_length { fail Refusal.long_word }
    if edit lines.last() is some(line) and "{line}{gap}{word}".char_count() <= line_length {
      line.add("{gap}{word}")
    } else {
      lines.push(word)
    }

    gap = " "
  }

  if lines.size > max_lines { fail Refusal.too_many_lines }
  lines
}

// A line's outlines, each with how far along the line it starts.
data Line { placed: List<(Str, F64)>, width: F64 }

fn Line.of(text: Str) -> Line {
  var placed = List<(Str, F64)>(), left = 0.0
  for letter in text.chars {
    if letter == ' ' {
      left += space_width + letter_gap
      continue
    }

    // An accent can be wider than its letter.
    outlines = outlines_of(letter) else fail Refusal.unknown(letter)
    width = outlines.map(outline.width_of).max() else 0.0
    for strokes in outlines {
      placed.push((strokes, left + (width - outline.width_of(strokes)) / 2.0))
    }

    left += width + letter_gap
  }

  Line { placed, width: left - letter_gap }
}

// The strokes of a text, in the middle of the pond.
pub fn write(text: Str) -> Sketch { lay_out(text).1 }

pub fn lay_out(typed: Str) -> (Words, Sketch) {
  text = capitals(typed)
  texts = break_lines(text)
  lines = texts.map(line => Line.of(line))

  // How far any accent reaches above the letters, and any tail below them.
  var above = 0.0, below = 0.0
  for line in lines {
    for (strokes, _) in line.placed {
      (highest, lowest) = outline.top_and_foot_of(strokes)
      (above, below) = (max(above, -highest), max(below, lowest - letter_height))
    }
  }

  pitch = above + letter_height + below + line_gap
  height = letter_height + pitch * F64(max(lines.size - 1, 0))

  // An I has no width, and the scale is found by dividing by this.
  widest = max(lines.map(line => line.width).max() else 0.0, 1.0)
  scale = min(
    min(most_width / widest, most_height / (height + 2.0 * max(above, below))),
    most_letter_height / letter_height,
  )

  var sketch = List<pond.Stroke>()
  for row, line in lines {
    // These differ only for a lone letter as thin as an I, which is then a little off center.
    // That's where it was before texts had several lines, and it stays so that its rain is the
    // same.
    width = if lines.size == 1 { widest } else { line.width }
    margin = (F64(pond.width) - width * scale) / 2.0
    top = (F64(pond.height) - height * scale) / 2.0 + F64(row) * pitch * scale
    for (strokes, offset) in line.placed {
      sketch.append(outline.trace(strokes, Placement { left: margin + offset * scale, top, scale }))
    }
  }

  (Words { text, letter_height: (letter_height * scale).round().to_int_clamped() }, sketch)
}
