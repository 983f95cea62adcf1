// Every part of a snail is a tube: a series of rings, each with the same number of points.
import ./space { Point }

pub type Material = shell | skin | eye

pub data Tube { material: Material, rings: Size, sides: Size, points: List<Point> }

// `point_at` is given how far along the tube and how far around it a point is, each from 0 to 1.
pub fn Tube.new(
  material: Material,
  rings: Size,
  sides: Size,
  point_at: fn(F64, F64) -> Point,
) -> Tube {
  var points = List<Point>()
  for ring in 0..rings {
    for side in 0..sides {
      points.push(point_at(F64(ring) / F64(rings - 1), F64(side) / F64(sides)))
    }
  }

  Tube { material, rings, sides, points }
}

pub fn Tube.point(self, ring: Int, side: Int) -> Point {
  @points[ring * @sides + side.floor_mod(@sides)]
}

// The direction in which the surface faces.
pub fn Tube.normal(self, ring: Int, side: Int) -> Point {
  along = @point(min(ring + 1, @rings - 1), side) - @point(max(ring - 1, 0), side)
  around = @point(ring, side + 1) - @point(ring, side - 1)
  along.cross(around).unit()
}

// Nobody can see far round the bend inside a shell, and leaving that out halves the drawing.
pub fn Tube.shows_inside(self, ring: Int) -> Bool { @material != :shell or ring < @rings / 6 }

pub fn Tube.move_points(edit self, moved: fn(Point) -> Point) {
  for edit point in @points { point = moved(point) }
}

// Moves and scales the tubes together so that, however they're turned, they stay within 1 of the
// origin.
pub fn fit(edit tubes: [Tube]) {
  var low = tubes[0].points[0], high = low
  for tube in tubes {
    for point in tube.points {
      low = Point(min(low.x, point.x), min(low.y, point.y), min(low.z, point.z))
      high = Point(max(high.x, point.x), max(high.y, point.y), max(high.z, point.z))
    }
  }

  middle = (low + high) / 2.0
  var radius = 0.0
  for tube in tubes {
    for point in tube.points { radius = max(radius, (point - middle).length()) }
  }

  for edit tube in tubes { tube.move_points(point => (point - middle) / radius) }
}
