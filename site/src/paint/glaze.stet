// Wraps a shell's rows round its coil.
import ../rules/diary { days_to_grow }
import ../rules/looks { Form, Looks }
import ../rules/row { Row, lip_cells }
import ./coil
import ./light { blend, color_of, lit }
import ./raster { Spot }
import ./space { ease }

const mother_of_pearl = 0xffe2d6
const shade_steps = 1024

// The shadows of the next turn out and the next turn in are worked out once, all round the lip.
pub type Glaze { rows: [Row], looks: Looks, outer_shade: List<F64>, inner_shade: List<F64> }

pub fn Glaze.new(rows: [Row], looks: Looks) -> Glaze {
  form = looks.form
  Glaze {
    rows,
    looks,
    outer_shade: shades(form, form.swell),
    inner_shade: shades(form, 1.0 / form.swell),
  }
}

fn shades(form: Form, scale: F64) -> List<F64> {
  List.filled_by(shade_steps + 1, step => coil.daylight(form, F64(step) / F64(shade_steps), scale))
}

pub fn Glaze.color_at(self, spot: Spot, is_inside: Bool) -> u32 {
  turns = coil.turns_at(@looks.form, spot.along)
  if is_inside {
    return lit(color_of(mother_of_pearl), spot.normal * -1.0, 1.0 - 0.75 * ease(turns, 0.0, 0.3))
  }

  days_ago = turns / @looks.form.turns * F64(days_to_grow)
  ink = ink_at(@rows, F64(@rows.size - 1) - days_ago, (spot.around - 0.1) * F64(lip_cells))
  color = blend(color_of(@looks.ground.rgb), color_of(@looks.pigment.rgb), ink)

  // The last turn has none outside it to cast a shadow.
  step = (spot.around * F64(shade_steps)).to_int_clamped(0, shade_steps)
  outer_shadow = (1.0 - @outer_shade[step]) * ease(turns, 0.9, 1.05)
  lit(color, spot.normal, (1.0 - outer_shadow) * @inner_shade[step])
}

// How much pigment there is at a place between cells, from 0 to 1. The corners of cells are rounded
// off, as if the pigment had run a little.
fn ink_at(rows: [Row], day: F64, cell: F64) -> F64 {
  if day < 0.0 { return 0.0 }
  above = day.floor().to_int_clamped(0, rows.size - 1)
  (upper, lower) = (ink_in(rows[above], cell), ink_in(rows[min(above + 1, rows.size - 1)], cell))
  ease(upper + (lower - upper) * (day - day.floor()), 0.3, 0.64)
}

fn ink_in(row: Row, cell: F64) -> F64 {
  left = cell.floor().to_int_clamped(-lip_cells, lip_cells).floor_mod(lip_cells)
  share = cell - cell.floor()
  (if row[left] { 1.0 - share } else { 0.0 })
    + (if row[(left + 1) % lip_cells] { share } else { 0.0 })
}
