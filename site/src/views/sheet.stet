// Where each day and cell is on the sheet that shows an unrolled shell.
import ../rules/diary { days_to_grow }
import ../rules/explain { Place }
import ../rules/row { lip_cells }

pub const row_count = days_to_grow + 1

// How far down the sheet the middle of a day's row is, in percent.
pub fn percent_down(day: Int) -> F64 { 100.0 * (F64(day) + 0.5) / F64(row_count) }

// How far across the sheet the middle of a cell is, in percent.
pub fn percent_across(cell: Int) -> F64 { 100.0 * (F64(cell) + 0.5) / F64(lip_cells) }

// The share of the sheet that's above the lip, from 0 to 1.
pub fn printed_share(age: Int) -> F64 { F64(age + 1) / F64(row_count) }

pub fn place_under(event: PointerEvent) -> Place {
  Place {
    day: (F64(row_count) * event.y / event.height).floor().to_int_clamped(0, days_to_grow),
    cell: (F64(lip_cells) * event.x / event.width).floor().to_int_clamped(0, lip_cells - 1),
  }
}
