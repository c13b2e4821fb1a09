import browser
import site
import ./figures { Figure }
import ./planner
import ./rings
import ./schedule
import ./shower { Shower }
import ./water

const config = site.Config { wasm: ["site/src/water"] }

var rain = Shower(planner.plan([Figure.umbrella.sketch()]), planner.max_drops)

fn paint(canvas: HTMLCanvasElement) {
  pen = canvas.get_context("2d") else return
  on_water = rings.rings_at(@rain.drops, schedule.moment_of(0))
  pen.put_image_data(ImageData(water.picture(on_water, 800, @rain.overall().depth()), 800), 0, 0)
}

view Page() {
  <canvas
    width="800"
    height="500"
    role="img"
    aria-label="The puddle"
    on.mount={paint(element)}
  ></canvas>
}
