// The water, and the sheet that's laid over it while someone sketches.
import browser
import page
import ./arranging { Frame, Glow }
import ./drag { Spot }
import ./guests
import ./input { Tip }
import ./lines { Lines }
import ./painter
import ./player
import ./pond
import ./studio

// How far down the page could be scrolled, in pixels, when the water was last pressed. The page
// gets shorter when sketching starts, and if it couldn't stay scrolled, the water would jump.
var page_floor = 0.0

pub view Puddle() {
  if studio.is_sketching { <div class="prop" style.height="{@page_floor}px"></div> }
  <div
    class="puddle"
    class.watching={guests.is_on_link}
    class.pointing={studio.is_arranging}
    on.pointerdown={if event.button == 0 { press(event) }}
    on.pointermove={input.pointer_move(event.id, tip_of(event))}
    on.pointerup={input.pointer_up(event.id, tip_of(event))}
    on.pointercancel={input.release(event.id)}
  >
    <canvas
      role="img"
      aria-label="The puddle"
      on.mount={await painter.keep_painted(element)}
    ></canvas>
    if studio.is_sketching {
      <Glow/>
      <Lines class="ink" sketch={input.ink}/>
      <Frame/>
      if input.ink.is_empty() {
        <p class="invitation">
          if not studio.is_arranging {
            "Sketch a word or a small figure" <small>"Big, simple lines come out best."</small>
          } else {
            "There's nothing to arrange" <small>"Choose Draw or a figure, or type a word."</small>
          }
        </p>
      }
    }
  </div>
}

fn press(event: PointerEvent) {
  if page.rect(".page") is some(box) { @page_floor = max(box.height, F64(Window.size().1) - box.y) }

  // Starting a drawing would put a friend's shower away, and lose its link.
  if guests.is_on_link { return player.toggle() }

  // Pressing on any other rain starts a new drawing, if there's room for one.
  if not studio.is_sketching { studio.add() }
  if studio.is_sketching { input.pointer_down(event.id, tip_of(event)) }
}

fn tip_of(event: PointerEvent) -> Tip {
  spot = Spot {
    x: event.x / event.width * F64(pond.width),
    y: event.y / event.height * F64(pond.height),
  }

  Tip { spot, in_window: (event.client_x, event.client_y), pixel: F64(pond.width) / event.width }
}
