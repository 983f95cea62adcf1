import ../rules/row { row_of }
import ./space { Point }

fn is_dark_at(rows: [Row], form: Form, along: F64, cell: F64) -> Bool {
  around = (cell / 72.0 + 0.1) - (cell / 72.0 + 0.1).floor()
  spot = Spot { x: 0.0, y: 0.0, nearness: 0.0, along, around, normal: Point { z: 1.0 } }
  Glaze(rows, Looks { pigment: :ink, ground: :pearl, form }).color_at(spot, false) >> 16 < 70
}

test "the lip shows the newest row, cell for cell" (form: Form) {
  rows = [row_of([20]), row_of([0, 30, 71])]
  for cell in 0..72 {
    expect is_dark_at(rows, form, 0.0, F64(cell)) == rows[1][cell]
  }
}

test "older rows lie further up the coil, and the tip is bare" (form: Form) {
  // A fifth of the way along the tube is three tenths of the printed turns, or 108 days.
  rows = List.filled_by(201, day => [day == 92; 72])
  expect is_dark_at(rows, form, 0.2, 30.0) and not is_dark_at(rows, form, 0.202, 30.0)
  expect not is_dark_at(List.filled(361, [true; 72]), form, 0.6, 30.0)
}
