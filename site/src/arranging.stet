// The controls for arranging, and the frame round the selection.
import icons { Icon }
import ./collage
import ./lines { Lines }
import ./piece { Box, water_height, water_width }
import ./studio

pub view ArrangeTools() {
  live is_arranging = studio.own.tool == :arrange
  live has_none = studio.shown.selected.is_empty()

  <section class="arranging" aria-label="Pieces">
    <div class="segmented" role="group" aria-label="Tool">
      <button aria-pressed={not @is_arranging} on.click={studio.choose_draw()}>
        <Icon name={icons.pencil}/>"Draw"
      </button>
      <button aria-pressed={@is_arranging} on.click={studio.choose_arrange()}>
        <Icon name={icons.move}/>"Arrange"
      </button>
    </div>
    <div class="changes">
      <button disabled={@has_none} on.click={studio.resize(collage.smaller)}>"Smaller"</button>
      <button disabled={@has_none} on.click={studio.resize(collage.larger)}>"Larger"</button>
      <button disabled={@has_none} on.click={studio.delete()}>"Delete"</button>
    </div>
    if @is_arranging {
      <p class="muted">
        "Press a line or drag a box to select. Then drag it, or one of its corners."
      </p>
    } else {
      <p class="muted">
        "Every ring spreads at the same speed, so the picture is all in the timing. Your lines will vanish, and drops will land wherever and whenever their rings can retrace them."
      </p>
    }
  </section>
}

// This goes under the ink, to show which of the lines in the frame are selected.
pub view Glow() {
  if not studio.shown.selected.is_empty() {
    <Lines class="glow" sketch={piece.lines_of(studio.shown.selection())}/>
  }
}

pub view Frame() {
  if studio.shown.frame() is some(frame) { <Outline class="frame" box={frame} margin={8}/> }
}

// It stands `margin` pixels clear of the box, where the water has room.
view Outline(box: Box, margin: Int, ...div) {
  <div
    style.left="max(0px, {percent(box.left, water_width)}% - {margin}px)"
    style.top="max(0px, {percent(box.top, water_height)}% - {margin}px)"
    style.right="max(0px, {100.0 - percent(box.right, water_width)}% - {margin}px)"
    style.bottom="max(0px, {100.0 - percent(box.bottom, water_height)}% - {margin}px)"
    ...
  ></div>
}

fn percent(part: Int, whole: Int) -> F64 { 100.0 * F64(part) / F64(whole) }
