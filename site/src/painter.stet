// Keeps a canvas showing the rings that are on the water.
import browser
import ./allowance
import ./player
import ./rings { Ring }
import ./screen { Screen }
import ./shower
import ./studio
import ./water
import ./waves { Columns }

// The widths that the water can be worked out at. The browser scales it to fit.
pub const sizes: List<Columns> = [512, 640, 768, 896, 1024, 1280, 1600]

// The position in `sizes` to start at, before any frame has been timed. It's on the coarse side,
// since a frame that's too fine would stutter, and quick ones reach the sharpest in four more.
const first_size = 2

// While the water moves, a frame that takes longer than this makes the next one coarser, and a
// frame that takes under half of it makes the next one finer.
const frame_budget = 22ms

// When the water has been still for this many frames, it's painted again at its sharpest.
const frames_to_settle = 8

// Times the painting. A test's clock stands still during a frame, so a test provides its own.
pub port Stopwatch {
  micros() -> Int
}

pub data BrowserStopwatch {}

pub BrowserStopwatch is Stopwatch {
  fn micros(self) -> Int { Clock.monotonic_micros() }
}

// All that a picture of the water depends on.
data Scene { on_water: List<Ring>, expected_rings: F64, lamp: F64 }

live scene = Scene {
  on_water: player.on_water,
  expected_rings: player.rain.exposure.expected_rings_at(player.time),
  lamp: player.lamp,
}

pub fn keep_painted(canvas: HTMLCanvasElement) {
  // Every frame has the rings of the drops that are allowed, and no others.
  claim before paint(_, shown, _) {
    shower.are_due(shown.on_water, player.plan, allowance.limit, studio.sharp, player.time)
  }

  // The water never has more rings than the number that's shown beside the slider.
  claim before paint(_, shown, _) {
    if player.rain returns rain { shown.on_water.size <= rain.allowed }
  }

  // Nothing goes on the canvas but those frames.
  claim never uses Screen.show except [paint]

  display = Screen.of(canvas) else return
  var painted: Scene? = none
  var size = first_size, still_frames = 0
  loop {
    sharpest = sharpest_for(canvas)
    if painted != @scene {
      size = min(size, sharpest)
      started = Stopwatch.micros()
      paint(display, @scene, sizes[size])
      size = adjusted(size, Duration.from_ms((Stopwatch.micros() - started) / 1000))
      painted = @scene
      still_frames = 0
    } else if still_frames < frames_to_settle {
      still_frames += 1
    } else if display.columns() != sizes[sharpest] {
      paint(display, @scene, sizes[sharpest])
    }

    _ = await Window.next_frame()
  }
}

// The first of the sizes that has a pixel for each of the screen's.
fn sharpest_for(canvas: HTMLCanvasElement) -> Int {
  wanted = F64(canvas.client_width) * window.device_pixel_ratio
  sizes.find_where(columns => F64(columns) >= wanted) else (sizes.size - 1)
}

fn adjusted(size: Int, took: Duration) -> Int {
  if took > frame_budget { return max(size - 1, 0) }
  if took < frame_budget / 2 { size + 1 } else { size }
}

fn paint(display: Screen, shown: Scene, columns: Columns) {
  claim before water.picture(on_water, _, _, _) { on_water == shown.on_water }

  // The picture of those rings goes on the canvas untouched.
  claim before Screen.show(_, pixels, _) { last water.picture returned made and made == pixels }

  display.show(water.picture(shown.on_water, columns, shown.expected_rings, shown.lamp), columns)
}
