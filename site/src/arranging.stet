// The controls for arranging, and the frame round the selection.
import icons { Icon }
import ./collage { Collage }
import ./drag { Corner, frame_margin, handle_inset, handle_radius }
import ./input
import ./lines { Lines }
import ./piece { Box, water_height, water_width }
import ./pond
import ./studio

pub view ArrangeTools() {
  <section class="arranging" aria-label="Pieces">
    <div class="segmented" role="group" aria-label="Tool">
      <button
        aria-pressed={not studio.is_arranging}
        data-tip="Draw by hand"
        data-tip-keys="D"
        on.click={studio.choose_draw()}
      >
        <Icon name={icons.pencil}/>"Draw"
      </button>
      <button
        aria-pressed={studio.is_arranging}
        data-tip="Move and resize"
        data-tip-keys="A"
        on.click={studio.choose_arrange()}
      >
        <Icon name={icons.move}/>"Arrange"
      </button>
    </div>
    <div class="changes">
      <button
        aria-label="Next piece"
        data-tip="Select the next piece"
        data-tip-keys="S"
        disabled={input.ink.is_empty()}
        on.click={studio.select(:next)}
      >
        "Next"
      </button>
      <button disabled={not studio.has_selection} on.click={studio.resize(collage.smaller)}>
        "Smaller"
      </button>
      <button disabled={not studio.has_selection} on.click={studio.resize(collage.larger)}>
        "Larger"
      </button>
      <button disabled={not studio.has_selection} on.click={studio.delete()}>"Delete"</button>
    </div>
    <p class="sr-only" role="status">{describe(input.shown)}</p>
    if studio.is_arranging {
      <p class="muted">
        "Press a line or drag a box to select. Then drag it, or one of its corners."
        <span class="wide-only">
          " Or press S for the next piece, M for one more, Shift+M to skip that one, and the arrows, - or + to change them."
        </span>
      </p>
    } else {
      <p class="muted">
        "Every ring spreads at the same speed, so the picture is all in the timing. Your lines will vanish, and drops will land wherever and whenever their rings can retrace them."
      </p>
    }
  </section>
}

fn describe(shown: Collage) -> Text {
  if shown.lone_text() is some((_, words)) { return "The text {words.text} is selected." }
  match shown.selected.size {
    0 => "Nothing is selected."
    1 => "Piece {shown.selected.key_at(0) + 1} of {shown.pieces.size} is selected."
    else => "{shown.selected.size} pieces are selected."
  }
}

// This goes under the ink, to show which of the lines in the frame are selected.
pub view Glow() {
  if studio.has_selection {
    <Lines class="glow" sketch={piece.lines_of(input.shown.selection())}/>
  }
}

pub view Frame() {
  if input.dragged_box is some(box) {
    <Outline class="selecting" box={box} margin={0.0}/>
  } else if input.shown.frame() is some(frame) {
    <Outline class="frame" box={frame} margin={frame_margin}/>
    for corner in drag.corners_of(frame) { <Handle frame={frame} corner={corner}/> }
  }
}

view Handle(frame: Box, corner: Corner) {
  spot = corner.spot_on(frame)
  (across, down) = corner.outward()
  (x, y) = (100.0 * spot.x / F64(pond.width), 100.0 * spot.y / F64(pond.height))

  <div
    class="handle {corner.name}"
    style.left="clamp({handle_inset}px, {x}% + {across * frame_margin}px, 100% - {handle_inset}px)"
    style.top="clamp({handle_inset}px, {y}% + {down * frame_margin}px, 100% - {handle_inset}px)"
    style.width="{2.0 * handle_radius}px"
    style.height="{2.0 * handle_radius}px"
  ></div>
}

// It stands `margin` pixels clear of the box, where the water has room.
view Outline(box: Box, margin: F64, ...div) {
  <div
    style.left="max(0px, {percent(box.left, water_width)}% - {margin}px)"
    style.top="max(0px, {percent(box.top, water_height)}% - {margin}px)"
    style.right="max(0px, {100.0 - percent(box.right, water_width)}% - {margin}px)"
    style.bottom="max(0px, {100.0 - percent(box.bottom, water_height)}% - {margin}px)"
    ...
  ></div>
}

fn percent(part: Int, whole: Int) -> F64 { 100.0 * F64(part) / F64(whole) }
