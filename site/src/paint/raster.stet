// Draws tubes into an image, a triangle at a time, keeping the nearest surface at each pixel.
import ./image { Image }
import ./space { Point, Rotation }
import ./tube { Tube }

// A place on a tube: its pixel, how near it is, where it is on the tube, and which way it faces.
pub data Spot { x: F64, y: F64, nearness: F64, along: F64, around: F64, normal: Point }
pub Spot is vector

pub type Raster { pub image: Image, nearness: List<F32> }

// The image is a square, which shows from -1 to 1 each way.
pub fn Raster.new(size: Size) -> Raster {
  Raster { image: Image.clear(size, size), nearness: List.filled(size * size, F32(-2.0)) }
}

// `color_at` is given a spot, and whether it's seen from inside the tube.
pub fn Raster.draw(edit self, tube: Tube, rotation: Rotation, color_at: fn(Spot, Bool) -> u32) {
  var last = project_ring(tube, 0, rotation, @image.width)
  for ring in 1..tube.rings {
    next = project_ring(tube, ring, rotation, @image.width)
    shows_inside = tube.shows_inside(ring)
    for side in 0..tube.sides {
      @fill(last[side], last[side + 1], next[side], shows_inside, color_at)
      @fill(next[side], last[side + 1], next[side + 1], shows_inside, color_at)
    }

    last = next
  }
}

// The ring's first point comes again at the end, a whole turn around.
fn project_ring(tube: Tube, ring: Int, rotation: Rotation, size: Size) -> List<Spot> {
  half = F64(size) / 2.0
  List.filled_by(tube.sides + 1, side => {
    point = rotation.apply(tube.point(ring, side))
    Spot {
      x: half * (1.0 + point.x) - 0.5,
      y: half * (1.0 - point.y) - 0.5,
      nearness: point.z,
      along: F64(ring) / F64(tube.rings - 1),
      around: F64(side) / F64(tube.sides),
      normal: rotation.apply(tube.normal(ring, side)),
    }
  })
}

// Twice the area of the triangle from `a` to `b` to a pixel, which is negative if that's
// counterclockwise.
fn signed_area(a: Spot, b: Spot, x: F64, y: F64) -> F64 {
  (a.x - x) * (b.y - y) - (a.y - y) * (b.x - x)
}

// The first pixel between three coordinates, and the one after the last.
fn span(a: F64, b: F64, c: F64, size: Size) -> (Int, Int) {
  (
    min(a, min(b, c)).ceil().to_int_clamped(0, size),
    (max(a, max(b, c)).floor() + 1.0).to_int_clamped(0, size),
  )
}

fn Raster.fill(
  edit self,
  a: Spot,
  b: Spot,
  c: Spot,
  shows_inside: Bool,
  color_at: fn(Spot, Bool) -> u32,
) {
  area = signed_area(a, b, c.x, c.y)
  if area == 0.0 or (area < 0.0 and not shows_inside) { return }
  per_area = 1.0 / area
  (left, right) = span(a.x, b.x, c.x, @image.width)
  (top, bottom) = span(a.y, b.y, c.y, @image.height)

  for y in top..bottom {
    for x in left..right {
      share_a = signed_area(b, c, F64(x), F64(y)) * per_area
      share_b = signed_area(c, a, F64(x), F64(y)) * per_area
      share_c = signed_area(a, b, F64(x), F64(y)) * per_area
      if share_a < 0.0 or share_b < 0.0 or share_c < 0.0 { continue }

      nearness = F32(a.nearness * share_a + b.nearness * share_b + c.nearness * share_c)
      pixel = y * @image.width + x
      if nearness <= @nearness[pixel] { continue }
      @nearness[pixel] = nearness
      @image.set(x, y, color_at(a * share_a + b * share_b + c * share_c, area < 0.0))
    }
  }
}
