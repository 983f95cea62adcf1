import browser
import ../paint/image { Image }

pub fn show_on(canvas: HTMLCanvasElement, image: Image) {
  if canvas.width != image.width { canvas.width = image.width }
  if canvas.height != image.height { canvas.height = image.height }
  pen = canvas.get_context("2d") else return
  pen.put_image_data(ImageData(Uint8ClampedArray(image.bytes), image.width), 0, 0)
}

// A canvas that always shows `image`.
pub view Picture(image: Image, ...canvas) {
  var surface: HTMLCanvasElement? = none

  task repaint {
    run while @surface is not none
    restart on image

    if @surface is some(surface) { show_on(surface, image) }
  }

  <canvas role="img" on.mount={@surface = element} ...></canvas>
}
