// What more than one file of page tests needs.
import json
import test_tabs { BrowserTab, TestColor, css, open_tab, role, wait }
import ./rules/looks { Pigment }
import ./rules/tank { Tank }

pub fn text_of(tab: BrowserTab, selector: Str) -> Text { tab.texts(css(selector)).join(" | ") }

pub fn saved_tank(tab: BrowserTab) -> Tank {
  json.decode<Tank>(tab.stored(:unsent, "tank") else panic("the tank is saved"))
}

// A new tank, with Winkle just hatched and on show.
pub fn with_hatchling() -> BrowserTab {
  tab = open_tab("/")
  for step in ["Breed", "Hatch: egg 1"] { tab.click(step) }
  tab
}

pub fn with_growing_hatchling() -> BrowserTab {
  tab = with_hatchling()
  tab.click("Grow")
  tab
}

pub fn has_pigment(tab: BrowserTab, canvas: Str, x: F64, y: F64, pigment: Pigment) -> Bool {
  color = tab.color_at(css(canvas), x, y)
  (color.r << 16 | color.g << 8 | color.b) == pigment.rgb
}

// The cells that are on in one row of an unrolled shell, read from the canvas itself.
pub fn drawn_row(tab: BrowserTab, day: Int, pigment: Pigment, canvas: Str = "#strip") -> List<Int> {
  cell_size = tab.bounding_box(css(canvas)).width / 72.0
  var cells = List<Int>()
  for cell in 0..72 {
    (x, y) = ((F64(cell) + 0.5) * cell_size, (F64(day) + 0.5) * cell_size)
    if has_pigment(tab, canvas, x, y, pigment) { cells.push(cell) }
  }

  cells
}

// A plain model of a day's grazing, which shares nothing with the page's code.
pub fn grazed(cells: [Int], rule: Int) -> List<Int> {
  var next = List<Int>()
  for cell in 0..72 {
    var entry = 0
    for neighbor in [cell + 71, cell, cell + 1] {
      entry = 2 * entry + cells.count(on => on == neighbor % 72)
    }

    if (rule >> entry) & 1 == 1 { next.push(cell) }
  }

  next
}

pub fn add_routine(tab: BrowserTab, care: Str, interval: Int, first: Int, last: Int) {
  if not tab.is_visible("Plan routine") { tab.click("Add a routine") }
  tab.type(role(:field, "Care"), care)
  for (field, number) in [("Interval", interval), ("First day", first), ("Last day", last)] {
    tab.type(field, "{number}")
  }

  tab.click("Plan routine")
}

pub fn plan_day(tab: BrowserTab, care: Str, day: Str) {
  tab.type("Day", day)
  tab.click("Plan {care}")
}

pub fn planned_marks(tab: BrowserTab) -> List<Text> {
  List.filled_by(
    tab.count(css(".mark.planned")),
    at => tab.attribute(css(".mark:nth-child({at + 1} of .planned)"), "title")
      else panic("a mark has a title"),
  )
}

// Some points down the spiral's diagonal and across its middle, once it has been drawn in detail.
pub fn spiral_colors(tab: BrowserTab) -> List<TestColor> {
  wait(300ms)
  diagonal = List.filled_by(4, step => (200 + 30 * step, 200 + 30 * step))
  middle = List.filled_by(12, step => (130 + 20 * step, 250))
  (diagonal + middle).map(((x, y)) => tab.color_at(css("#spiral"), F64(x), F64(y)))
}

// The width and height of a cell of the unrolled shell.
pub const cell_pixels = 4.0

// The middle of a cell, from the sheet's corner. Cells count from 1, as the page counts them.
pub fn middle_of(day: Int, cell: Int = 26) -> (F64, F64) {
  (cell_pixels * (F64(cell) - 0.5), cell_pixels * (F64(day) + 0.5))
}

pub fn point_at_day(tab: BrowserTab, day: Int, cell: Int = 26) {
  (x, y) = middle_of(day, cell: cell)
  tab.point_at(css(".sheet"), x, y)
}

pub fn click_day(tab: BrowserTab, day: Int, cell: Int = 26) {
  point_at_day(tab, day, cell: cell)
  tab.pointer_down()
  tab.pointer_up()
}

pub fn tap_day(tab: BrowserTab, day: Int) {
  (x, y) = middle_of(day)
  tab.finger_down(css(".sheet"), x, y)
  tab.finger_up()
}

// This isn't rounded, so it shows a scroll of even one pixel.
pub fn rows_scrolled_past(tab: BrowserTab) -> F64 {
  (tab.bounding_box(css(".scroller")).y - tab.bounding_box(css("#strip")).y) / cell_pixels
}
