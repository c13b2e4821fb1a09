// Sketches as a short text, to save or to put in a link.
//
// The text is base64 for 16-bit numbers. The first says how many sketches there are, so that a link
// that has been cut short is noticed. The rest are coordinates, and marks for the ends of things.
import codec
import ./pond { Point, Sketch, Stroke, X, Y }
import ./schedule { max_pictures }

const end_of_stroke = 0xfffe
const end_of_sketch = 0xffff

// Every stroke gets a mark, even a dot, and planning takes time by the square of the marks.
pub const most_link_strokes = 5000

pub fn fits_a_link(sketches: [Sketch]) -> Bool {
  sketches.sum(sketch => sketch.size) <= most_link_strokes
}

pub fn pack(sketches: [Sketch]) -> Text {
  var bytes = List<u8>()
  bytes.put_be16(u16(sketches.size))
  for sketch in sketches {
    for stroke in sketch {
      for point in stroke {
        bytes.put_be16(u16(point.x))
        bytes.put_be16(u16(point.y))
      }

      bytes.put_be16(end_of_stroke)
    }

    bytes.put_be16(end_of_sketch)
  }

  codec.base64_url(bytes)
}

// This is none unless the text is whole, and holds sketches that would make a shower.
pub fn unpack(text: Str) -> List<Sketch>? {
  claim if result is some(sketches) { 1 <= sketches.size <= max_pictures }

  bytes = try codec.from_base64(text)
  var sketches = List<Sketch>(), sketch = List<Stroke>(), stroke = List<Point>()
  var at = 2
  while at < bytes.size {
    number = try bytes.be16(at)
    at += 2
    if number == end_of_sketch and stroke.is_empty() and not sketch.is_empty() {
      sketches.push(replace(edit sketch, []))
    } else if number == end_of_stroke and not stroke.is_empty() {
      sketch.push(replace(edit stroke, []))
    } else {
      stroke.push(Point { x: try X.of(number), y: try Y.of(try bytes.be16(at)) })
      at += 2
    }
  }

  is_whole = stroke.is_empty() and sketch.is_empty() and sketches.size == try bytes.be16(0)
  if is_whole and 1 <= sketches.size <= max_pictures { sketches } else { none }
}
