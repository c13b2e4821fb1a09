import ./packing
import ./sketches { Span, pairs_of, span_of }

const plain = "ABCDEFGHIJKLMNOPQRSTUVWXYZ0123456789!?.,'’-+"
const with_accents = "ÀÁÂÃÄÅÇÈÉÊËÌÍÎÏÑÒÓÔÕÖÙÚÛÜÝ"

test "a word is centered, whatever its case and the spaces round it" {
  // An L is 5.2 wide and an I has no width, so with the gap they're 7.8 × 420 units.
  expect pairs_of(write(" Li "))
    == [[(6362, 2900), (6362, 7100), (8546, 7100)], [(9638, 2900), (9638, 7100)]]
}

test "the longest word of any letter stays clear of the edges" {
  for letter in plain.chars {
    for length in [8, 12] {
      points = write("{letter}".repeat(length)).flat_map(stroke => stroke)
      expect points.size >= 2 * length
      expect points.all(point => 1200 <= point.x <= 14_800 and 2900 <= point.y <= 7700)
    }
  }
}

test "up to eight plain characters are written just as they were when that was the most" {
  var sum = 0
  for letter in plain.chars {
    for text in ["{letter}", "{letter}  {letter}", "q{letter}, w{letter}.i", "{letter}".repeat(8)] {
      for byte in packing.pack([write(text)]).bytes { sum = (sum * 131 + byte) % 1_000_000_007 }
    }
  }

  // This is what the page of that time gave.
  expect sum == 706_555_433
}

test break_lines {
  "I LOVE YOU"                  => ["I LOVE YOU"]
  "HAPPY BIRTHDAY"              => ["HAPPY", "BIRTHDAY"]
  "HAPPY BIRTHDAY DEAR GRANDMA" => ["HAPPY", "BIRTHDAY", "DEAR GRANDMA"]
  "A  B   CDEFGH  IJ"           => ["A  B", "CDEFGH  IJ"]
  "ÉÉÉÉÉÉ ÉÉÉÉÉ É"              => ["ÉÉÉÉÉÉ ÉÉÉÉÉ", "É"]
}

test "lines of any letters are centered, one size and apart, and keep the side margins" {
  (first, last) = each(("Ç,Q", "ÅÍ"), ("I", ""), ("IIIIIII", "ÇÇÇÇÇÇÇÇÇÇÇÇ"))
  for letter in (plain + with_accents).chars {
    full = "{letter}".repeat(12)
    typed = "{first} {full} {last}"
    (words, sketch) = lay_out(typed)
    var start = 0, foot = 0
    for text in typed.words() {
      end = start + write(text).size
      Span { left, right, top, bottom } = span_of(pairs_of(sketch[start..end]))
      expect 1200 <= left and right <= 14_800 and (left + right - 16_000).abs() <= 1
      expect top > foot + words.letter_height / 3 and 1200 <= top and bottom <= 8800
      if text == "I" { expect (bottom - top - words.letter_height).abs() <= 1 }
      (start, foot) = (end, bottom)
    }

    expect start == sketch.size
  }
}

test "an accent is added to its letter, in either case, and stays clear of the next letter" {
  var seen = Set<Text>()
  for (letter, small, base) in [
    ("ÀÁÂÃÄÅ", "àáâãäå", "AAAAAA"), ("ÇÑÝ", "çñý", "CNY"), ("ÈÉÊË", "èéêë", "EEEE"),
    ("ÌÍÎÏ", "ìíîï", "IIII"), ("ÒÓÔÕÖ", "òóôõö", "OOOOO"), ("ÙÚÛÜ", "ùúûü", "UUUU"),
  ] {
    expect write(small) == write(letter) and lay_out(small).0.text == letter
    var at = 0
    for one in letter.chars {
      (pair, bare) = (write("{one}{one}"), write("{Char(base[at])}"))
      (strokes, half) = (pairs_of(pair), pair.size / 2)
      expect half > bare.size
        and span_of(strokes[..half]).right + 1000 < span_of(strokes[half..]).left
      expect pair[..bare.size].map(stroke => stroke.map(point => point.y))
        == bare.map(stroke => stroke.map(point => point.y))
      accent = span_of(strokes[bare.size..half])
      expect if one == 'Ç' { accent.top >= 7100 } else { accent.bottom < 2600 }
      seen.add(packing.pack([pair]))
      at += 1
    }
  }

  expect seen.size == with_accents.char_count()
}

expect write("jose\u{301}") == write("JOSÉ")
expect write("  ").is_empty()
expect write("CONGRATULATIONS") fails Refusal.long_word
expect write("HAPPY BIRTHDAY DEAR GRANDMA SAM") fails Refusal.too_many_lines
expect write("JOS€") fails Refusal.unknown('€')
expect write("søren") fails Refusal.unknown('ø')
