// Reaching a cell, and the words that say why it's on or off.
import test_tabs { BrowserTab, css, open_tab }
import ./helpers { click_day, point_at_day, text_of }

with test_tabs

fn ask_about(tab: BrowserTab, day: Int, cell: Int) -> Text {
  point_at_day(tab, day, cell: cell)
  text_of(tab, "#reason")
}

test "a cell is traced to its entry, and the entry to a parent" {
  tab = open_tab("/")
  tab.scroll_by(css(".scroller"), 0.0, -2000.0)
  expect ask_about(tab, 0, 37) == "Day 0, cell 37 was on when the snail hatched."
  expect tab.count(css(".entry.current")) == 0
  expect ask_about(tab, 1, 36) == "Day 1, cell 36: off-off-on gives on, from a wild father."
  expect ask_about(tab, 1, 38) == "Day 1, cell 38: on-off-off gives on, from a wild mother."
  expect tab.name_of(css(".entry.current")) == "on-off-off gives on, from a wild mother"
}

test "the keys reach a cell, and care that overruled the table is named" {
  tab = open_tab("/")
  tab.click("Feast")
  tab.click("Feast")
  tab.press_in(css(".scroller"), "up")
  for key in ["up", "down", "left"] { tab.press(key) }
  expect text_of(tab, "#reason")
    == "Day 152, cell 36: on-on-on gives off, from a wild father. But the feast turned it on."
  tab.click("Tamsin")
  expect tab.has_text(css("#reason"), "Point at a cell")
}

test "the keys find a day's care even at a cell that it didn't change" {
  tab = open_tab("/")
  tab.click("Feast")
  tab.click("Chill")
  tab.press_in(css(".scroller"), "up")
  expect text_of(tab, "#reason")
    == "Day 152, cell 37: on-on-on gives off, from a wild father. The chill left it off."
}

test "the table is drawn as its number says" {
  tab = open_tab("/")
  tab.click("Tamsin")
  drawn = List.filled_by(
    8,
    entry => List
      .filled_by(4, cell => {
        swatch = css(".entry:nth-child({entry + 1}) i:nth-child({cell + 1})")
        if (tab.attribute(swatch, "style") else "").contains("122") { "#" } else { "." }
      })
      .join(""),
  )
  expect drawn.join(" ") == "###. ##.. #.#. #..# .### .#.# ..## ...."
}

test "the keys stop at the last day" {
  tab = open_tab("/")
  tab.click("Tamsin")
  tab.press_in(css(".scroller"), "up")
  tab.press("down")
  expect tab.has_text(css("#reason"), "Day 360, cell 37:")
}

test "the keys go round the lip, from its first cell to its last and back" {
  tab = open_tab("/")
  click_day(tab, 140, cell: 1)
  tab.press_in(css(".scroller"), "left")
  expect text_of(tab, "#reason") == "Day 140, cell 72: off-off-off gives off, from a wild mother."
  tab.press("right")
  expect text_of(tab, "#reason").starts_with("Day 140, cell 1:")
}

test "the keys go on from a typed day, and stop at day 0" {
  tab = open_tab("/")
  click_day(tab, 140, cell: 1)
  tab.type("Day", "1")
  for _ in 0..2 {
    tab.press_in(css(".scroller"), "up")
    expect text_of(tab, "#reason") == "Day 0, cell 1 was off when the snail hatched."
  }

  tab.press("down")
  expect tab.value("Day") == "1" and text_of(tab, "#reason").starts_with("Day 1, cell 1:")
}
