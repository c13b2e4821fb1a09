// Keeps a canvas showing the rings that are on the water.
import browser
import ./player
import ./water
import ./waves { Columns }

// The widths that the water can be worked out at. The browser scales it to fit.
const sizes: List<Columns> = [512, 640, 768, 896, 1024, 1280, 1600]

// While the water moves, a frame that takes longer than this makes the next one coarser, and a
// frame that takes under half of it makes the next one finer.
const frame_budget = 22ms

// When the water has been still for this many frames, it's painted again at its sharpest.
const frames_to_settle = 8

pub fn keep_painted(canvas: HTMLCanvasElement) {
  pen = canvas.get_context("2d") else return
  var size = 2
  var painted = (player.on_water, -1.0, 0)
  var still_frames = 0
  loop {
    scene = (player.on_water, player.rain.overall().depth(), sharpest_for(canvas))
    if scene != painted {
      size = min(size, scene.2)
      started = Clock.monotonic()
      paint(pen, sizes[size])
      size = adjusted(size, Clock.monotonic() - started)
      painted = scene
      still_frames = 0
    } else {
      still_frames += 1
      if still_frames == frames_to_settle { paint(pen, sizes[scene.2]) }
    }

    _ = await Window.next_frame()
  }
}

// The first of the sizes that has a pixel for each of the screen's.
fn sharpest_for(canvas: HTMLCanvasElement) -> Int {
  wanted = F64(canvas.client_width) * window.device_pixel_ratio
  sizes.find_where(columns => F64(columns) >= wanted) else (sizes.size - 1)
}

fn adjusted(size: Int, took: Duration) -> Int {
  if took > frame_budget { return max(size - 1, 0) }
  if took < frame_budget / 2 { size + 1 } else { size }
}

fn paint(pen: CanvasRenderingContext2D, columns: Columns) {
  image = ImageData(water.picture(player.on_water, columns, player.rain.overall().depth()), columns)
  if pen.canvas.width != columns {
    pen.canvas.width = image.width
    pen.canvas.height = image.height
  }

  pen.put_image_data(image, 0, 0)
}
