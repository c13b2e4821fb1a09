// What a press on the water does with Arrange on, and what dragging from there does.
import ./collage { Anchor, Collage }
import ./piece { Box, fine }
import ./pond { Point }

// These are all in pixels. A press picks a line that's within `line_reach`.
const line_reach = 20.0
const handle_reach = 16.0
pub const handle_radius = 6.0

// The frame stands this far clear of the lines, with a handle on each corner.
pub const frame_margin = 8.0

// A handle stays this far inside the water, so that its rounded corners can't hide one.
pub const handle_inset = 13.0

// Where a pointer is, in the pond's units. During a drag, it may be off the water.
pub data Spot { x: F64, y: F64 }

pub fn Spot.place(self) -> Point { pond.nearest_point(@x, @y) }

// A handle resizes the selection from the opposite corner.
pub table Corner | anchor: Anchor {
  top_left       | Anchor { across: 2, down: 2 }
  top_right      | Anchor { across: 0, down: 2 }
  bottom_left    | Anchor { across: 2, down: 0 }
  bottom_right   | Anchor { across: 0, down: 0 }
}

// Which way the corner lies from the middle of the frame, across and down, as 1 or -1.
pub fn Corner.outward(self) -> (F64, F64) { (F64(1 - @anchor.across), F64(1 - @anchor.down)) }

pub fn Corner.spot_on(self, frame: Box) -> Spot {
  x = if @anchor.across == 0 { frame.right } else { frame.left }
  y = if @anchor.down == 0 { frame.bottom } else { frame.top }
  Spot { x: F64(x) / F64(fine), y: F64(y) / F64(fine) }
}

// A dot has no size to change.
pub fn corners_of(frame: Box) -> List<Corner> {
  if frame.longer_side() == 0 { [] } else { Corner.all.list() }
}

type Grip = selection | handle(Corner) | box

// `start` has the selection that the press made. Each move is worked out afresh from it, so a drag
// that comes back to where it began changes nothing.
pub type Drag { pub readonly start: Collage, grip: Grip, from: Spot, pub to: Spot }

// `pixel` is how many of the pond's units there are to a pixel.
pub fn Drag.new(take start: Collage, at: Spot, pixel: F64) -> Drag {
  claim result.start.pieces == start.pieces

  place = at.place()
  distances = start.pieces.map(it => it.distance_to(place).round())
  to_line = distances.min() else F64.infinity()
  frame = start.frame()
  if frame is some(box) and handle_under(box, at, pixel, to_line) is some(corner) {
    return Drag { start, grip: :handle(corner), from: at, to: at }
  }

  var selected = copy start.selected, grip = Grip.selection
  if to_line <= line_reach * pixel and distances.find_last_where(it => it == to_line) is some(i) {
    if not selected.has(i) { selected = Set.of([i]) }
  } else if not (frame is some(box) and is_inside(box, at, frame_margin * pixel)) {
    selected.clear()
    grip = :box
  }

  Drag { start: Collage { pieces: start.pieces, selected }, grip, from: at, to: at }
}

// A press that just misses a handle still takes it, unless a line is nearer.
fn handle_under(frame: Box, at: Spot, pixel: F64, to_line: F64) -> Corner? {
  reach = to_line.clamp(handle_radius * pixel, handle_reach * pixel)
  var found: Corner? = none, least = reach
  for corner in corners_of(frame) {
    (spot, (across, down), inset) = (corner.spot_on(frame), corner.outward(), handle_inset * pixel)
    x = max(inset, min(spot.x + across * frame_margin * pixel, F64(pond.width) - inset))
    y = max(inset, min(spot.y + down * frame_margin * pixel, F64(pond.height) - inset))
    distance = (at.x - x).hypot(at.y - y)
    if distance <= least { (found, least) = (corner, distance) }
  }

  found
}

fn is_inside(frame: Box, at: Spot, margin: F64) -> Bool {
  (low, high) = (Corner.top_left.spot_on(frame), Corner.bottom_right.spot_on(frame))
  low.x - margin <= at.x <= high.x + margin and low.y - margin <= at.y <= high.y + margin
}

// The box that's being dragged out, if one is.
pub fn Drag.box(self) -> Box? {
  if @grip != :box or @from == @to { return none }
  box_at(@from.place()).joined(box_at(@to.place()))
}

fn box_at(place: Point) -> Box {
  Box { left: place.x * fine, top: place.y * fine, right: place.x * fine, bottom: place.y * fine }
}

// The pieces and the selection, if the drag ends where it now is.
pub fn Drag.outcome(self) -> Collage {
  claim result.pieces == @start.pieces or result.only_rearranges(@start)

  var dragged = copy @start
  (dx, dy) = (@to.x - @from.x, @to.y - @from.y)
  match @grip {
    :selection => dragged.move(dx.round().to_int_clamped(), dy.round().to_int_clamped())
    :handle(corner) => if @start.frame() is some(frame) {
      // The corner goes to the nearest place on the frame's diagonal.
      (across, down) = corner.outward()
      (x, y) = (across * F64(frame.width()) / F64(fine), down * F64(frame.height()) / F64(fine))
      factor = 1.0 + (dx * x + dy * y) / (x * x + y * y)
      dragged.resize((factor * F64(fine)).round().to_int_clamped(), corner.anchor)
    }
    :box => if @box() is some(box) { dragged.select_within(box) }
  }

  dragged
}
