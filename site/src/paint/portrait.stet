// A shell as a solid spiral. The page runs this as Wasm, which is fast enough to turn it by hand.
import ../rules/looks { Looks }
import ../rules/row { Row }
import ./coil
import ./glaze { Glaze }
import ./image { Image }
import ./raster { Raster }
import ./space { Rotation }
import ./tube { fit }

export fn portrait(rows: List<Row>, looks: Looks, rotation: Rotation, size: Size) -> Image {
  pose = coil.pose(looks.form)

  // A small picture looks as smooth with fewer triangles.
  sides = 16 + size / 24
  var parts = [coil.surface(looks.form, rings: 11 * sides, sides)]
  parts[0].move_points(point => pose.apply(point))
  fit(edit parts)

  var picture = Raster(size)
  pattern = Glaze(rows, looks)
  picture.draw(parts[0], rotation, (spot, is_inside) => pattern.color_at(spot, is_inside))
  picture.image
}
