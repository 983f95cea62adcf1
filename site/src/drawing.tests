// Each picture and mark belongs to the right snail and row.
import test_tabs { BrowserTab, becomes_true, css, open_tab }
import ./helpers { cell_pixels }

with test_tabs

// Whether a canvas has the green of kelp anywhere across its middle.
fn has_green(tab: BrowserTab, canvas: Str) -> Bool {
  box = tab.bounding_box(css(canvas))
  List.filled_by(16, step => F64(step) / 16.0).any(share => {
    color = tab.color_at(css(canvas), box.width * share, box.height * 0.45)
    color.g > color.r + 30 and color.g > color.b
  })
}

test "the spiral is that of the snail on show" {
  tab = open_tab("/")
  expect not has_green(tab, "#spiral")
  tab.click("Moss")
  expect has_green(tab, "#spiral")
}

test "each snail on the shelf has its own picture" {
  tab = open_tab("/")
  expect becomes_true(1s, () => has_green(tab, "[aria-label=Moss] canvas"))
  expect not has_green(tab, "[aria-label=Tamsin] canvas")
}

test "a mark is level with the row that was disturbed" {
  tab = open_tab("/")
  mark = tab.bounding_box(css(".mark[title='Fast on day 122']"))
  below_top = mark.y + mark.height / 2.0 - tab.bounding_box(css("#strip")).y
  expect (below_top / cell_pixels).floor() == 122.0
}
