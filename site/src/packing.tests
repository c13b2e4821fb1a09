const corners: Sketch = [
  [Point { x: 0, y: 0 }, Point { x: 16_000, y: 10_000 }],
  [Point { x: 1, y: 2 }],
]

test "what's packed comes back the same, if it would make a shower" (sketches: List<Sketch>) {
  is_fit =
    1 <= sketches.size <= 6 and sketches.all(sketch => not sketch.is_empty() and not sketch.has([]))
  expect unpack(pack(sketches)) == if is_fit { some(sketches) } else { none }
}

test "the form of a link never changes" {
  expect pack([corners]) == "AAEAAAAAPoAnEP_-AAEAAv_-__8"
  expect unpack("AAEAAAAAPoAnEP_-AAEAAv_-__8") == some([corners])
}

test "a text that's cut short anywhere is refused" {
  text = pack([corners, corners, corners])
  for size in 0..text.size { expect unpack(text.first_bytes(size)) is none }
}

test "a point off the water, or a seventh sketch, is refused" {
  expect unpack(codec.base64_url([0, 1, 0, 0, 0x27, 0x11, 0xff, 0xfe, 0xff, 0xff])) is none
  expect unpack(pack(List.filled(6, corners))) is not none
  expect unpack(pack(List.filled(7, corners))) is none
}

test "no bytes make it panic" (bytes: List<u8>) { _ = unpack(codec.base64_url(bytes)) }
