import browser
import ../paint/image { Image }
import ../paint/portrait { portrait }
import ../paint/space { Rotation }
import ../paint/wallpaper { Layout }
import ../rules/looks { Looks }
import ../rules/row { Row }
import ../rules/snail { Snail }

// Views pass what to paint and not its pixels, which would be slow to copy and compare.
pub type Subject =
  | unrolled(rows: List<Row>, looks: Looks)
  | spiral(snail: Snail, rotation: Rotation, size: Size)
  | tiled(rows: List<Row>, looks: Looks, layout: Layout)

fn image_of(subject: Subject) -> Image {
  match subject {
    :unrolled(rows, looks) => image.unrolled(rows, looks)
    :spiral(snail, rotation, size) => portrait(snail.shell().rows, snail.egg.looks, rotation, size)
    :tiled(rows, looks, layout) => wallpaper.print(rows, looks, layout)
  }
}

fn show_on(canvas: HTMLCanvasElement, image: Image) {
  if canvas.width != image.width { canvas.width = image.width }
  if canvas.height != image.height { canvas.height = image.height }
  pen = canvas.get_context("2d") else return
  pen.put_image_data(ImageData(Uint8ClampedArray(image.bytes), image.width), 0, 0)
}

// A canvas that shows `subject`. A lazy one isn't painted until it's scrolled into view.
pub view Picture(subject: Subject, is_lazy: Bool = false, ...canvas) {
  var surface: HTMLCanvasElement? = none

  task repaint {
    run while @surface is not none
    restart on subject

    if @surface is some(surface) { show_on(surface, image_of(subject)) }
  }

  fn wait_until_seen(canvas: HTMLCanvasElement) {
    IntersectionObserver(changes => {
      if changes.any(change => change.is_intersecting) { @surface = canvas }
    }).observe(canvas)
  }

  <canvas
    role="img"
    on.mount={if is_lazy { wait_until_seen(element) } else { @surface = element }}
    ...
  ></canvas>
}
