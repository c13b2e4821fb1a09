// A sketch as plain lines, for sketching on and for small previews.
import ./pond { Sketch }

pub view Lines(sketch: Sketch, ...svg) {
  <svg class="lines" viewBox="0 0 {pond.width} {pond.height}" aria-hidden="true" ...>
    <path d={path_of(sketch)}/>
  </svg>
}

// Each stroke starts with a line of no length, which is what makes a dot show.
fn path_of(sketch: Sketch) -> Text {
  var path = ""
  for stroke in sketch {
    for i, point in stroke {
      path.add(if i == 0 { "M{point.x} {point.y}h0" } else { "L{point.x} {point.y}" })
    }
  }

  path
}
