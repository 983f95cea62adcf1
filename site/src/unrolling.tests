// Wallpaper, and its download.
import test_tabs { BrowserTab, css, open_tab, wait }
import ./helpers { has_pigment }
import ./rules/looks { Pigment }

with test_tabs

fn unroll(name: Str) -> BrowserTab {
  tab = open_tab("/")
  tab.click(name)
  tab.click("Unroll as wallpaper")
  tab.type("Cell size", "12")
  tab
}

// Seven cells of one row of the wallpaper, which is 1920 pixels wide.
fn drawn(tab: BrowserTab, row: Int, from: Int, pigment: Pigment, cell_size: Int = 12) -> Text {
  size = tab.bounding_box(css("#wallpaper")).width / F64(1920 / cell_size)
  var cells = ""
  for cell in from..from + 7 {
    is_on =
      has_pigment(tab, "#wallpaper", (F64(cell) + 0.5) * size, (F64(row) + 0.5) * size, pigment)
    cells.add(if is_on { "#" } else { "." })
  }

  cells
}

test "the wallpaper tiles, mirrors and slides the shell's own rows" {
  tab = unroll("Tamsin")
  expect drawn(tab, 3, 33, :chestnut) == "##.####" and drawn(tab, 3, 105, :chestnut) == "##.####"
  tab.click("Mirror")
  expect drawn(tab, 3, 104, :chestnut) == "####.##"
  tab.type("Slide along", "2")
  expect drawn(tab, 1, 33, :chestnut) == "##.####"
  expect tab.is_disabled("No repeat to tile")
}

test "a repeat is tiled without the rows that led up to it" {
  tab = unroll("Damson")
  expect drawn(tab, 0, 0, :plum) == "##....."
  tab.click("Only the 8-row repeat")
  for row in [0, 8, 80] { expect drawn(tab, row, 0, :plum) == "....##." }
}

test "the repeat, tiled, is drawn just as the shell is from the day that it began" {
  tab = unroll("Damson")
  printed = List.filled_by(12, row => drawn(tab, 4 + row, 2, :plum))
  tab.click("Only the 8-row repeat")
  expect List.filled_by(12, row => drawn(tab, row, 2, :plum)) == printed
}

test "the download is a PNG of the chosen size" {
  tab = unroll("Moss")
  tab.type("Paper", "Phone, 1080 × 2340")
  tab.click("Download")
  wait(1s)
  [file] = tab.downloads() else panic("there should be one download")
  expect file.name == "Moss wallpaper.png" and file.body[1..4] == "PNG".bytes
  expect file.body.be32(16) == 1080 and file.body.be32(20) == 2340
  tab.press("escape")
  expect not tab.is_visible("Download")
}

test "left as it opens, the wallpaper is 1920 by 1080, with cells of 6 pixels and day 0 on top" {
  tab = open_tab("/")
  for step in ["Tamsin", "Unroll as wallpaper", "Download"] { tab.click(step) }
  wait(1s)
  [file] = tab.downloads() else panic("there should be one download")
  expect file.body.be32(16) == 1920 and file.body.be32(20) == 1080

  // The download is this very canvas. Its first tile and its fourth begin as Tamsin's shell does.
  for from in [33, 33 + 3 * 72] {
    expect [0, 1, 2, 3].map(row => drawn(tab, row, from, :chestnut, cell_size: 6))
      == ["...#...", "..###..", ".##..#.", "##.####"]
  }
}
