// A shell as a solid spiral. The page runs this as Wasm, which is fast enough to turn it by hand.
import ../rules/diary { days_to_grow }
import ../rules/looks { Form, Looks }
import ../rules/row { Row }
import ./body
import ./coil
import ./glaze { Glaze }
import ./image { Image }
import ./raster { Raster }
import ./space { Point, Rotation }
import ./tube { Tube, fit }

// A snail that's still growing is shown with its shell on its back. A grown one has withdrawn.
export fn portrait(rows: List<Row>, looks: Looks, rotation: Rotation, size: Size) -> Image {
  // A small picture looks as smooth with fewer triangles.
  sides = 16 + size / 24
  shell = coil.surface(looks.form, rings: 8 * sides, sides)
  growth = F64(rows.size - 1) / F64(days_to_grow)
  var parts = if growth < 1.0 {
    carried(shell, looks.form, growth)
  } else {
    displayed(shell, looks.form)
  }

  fit(edit parts)

  var picture = Raster(size)
  pattern = Glaze(rows, looks)
  for part in parts {
    picture.draw(part, rotation, (spot, is_inside) => match part.material {
      :shell => pattern.color_at(spot, is_inside)
      :skin => body.skin_color(spot)
      :eye => body.eye_color(spot)
    })
  }

  picture.image
}

fn posed(shell: Tube, pose: Rotation) -> List<Tube> {
  var parts: List<Tube> = [shell]
  parts[0].move_points(point => pose.apply(point))
  fit(edit parts)
  parts
}

fn displayed(shell: Tube, form: Form) -> List<Tube> { posed(shell, coil.pose(form)) }

fn carried(shell: Tube, form: Form, growth: F64) -> List<Tube> {
  var parts = posed(shell, coil.carrying_pose(form))
  lowest = parts[0].points.map(point => point.y).min() else panic("a tube has points")
  parts[0].move_points(point => (point - Point(-0.15, lowest - 0.08, 0.0)) * (1.15 + 0.35 * growth))
  parts += body.parts(parts[0])

  // The snail is seen from a little above, and a little in front.
  viewpoint = Rotation {}.turned(0.2, 0.2)
  for edit part in parts { part.move_points(point => viewpoint.apply(point)) }
  parts
}
