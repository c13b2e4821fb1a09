// The canvas, which can only be given a whole picture. No other file may draw on one.
import browser
import ./waves { Columns }

pub type Screen { pen: CanvasRenderingContext2D }

pub fn Screen.of(canvas: HTMLCanvasElement) -> Screen? {
  Screen { pen: try canvas.get_context("2d") }
}

pub fn Screen.columns(self) -> Int { @pen.canvas.width }

pub fn Screen.show(self, pixels: [u8], columns: Columns) {
  image = ImageData(pixels, columns)
  if @columns() != columns {
    @pen.canvas.width = image.width
    @pen.canvas.height = image.height
  }

  @pen.put_image_data(image, 0, 0)
}
