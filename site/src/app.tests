import test_tabs { css, open_tab, wait }
import ./helpers { drawn_row, grazed, text_of }

with test_tabs

test "days pass at the chosen pace, and only while the snail is growing" {
  tab = open_tab("/")
  wait(1s)
  expect text_of(tab, "#age") == "Day 150 of 360"
  tab.type("Pace", "Slow")
  tab.click("Grow")
  wait(1700ms)
  tab.click("Pause")
  wait(1s)
  expect text_of(tab, "#age") == "Day 153 of 360"
}

test "no days are lost while the tab is hidden" {
  tab = open_tab("/")
  tab.click("Grow")
  tab.hide()
  wait(10s)
  expect text_of(tab, "#age") == "Day 150 of 360"
}

test "each kind of care draws the row that its button describes" {
  tab = open_tab("/")
  for care in ["Graze", "Chill", "Fast", "Feast"] { tab.click(care) }
  rows = [150, 151, 152, 153, 154].map(day => drawn_row(tab, day, :coral))
  by_table = rows.map(row => grazed(row, 126))
  lip = List.filled_by(72, cell => cell)
  expect not rows[0].is_empty() and rows[1] == by_table[0]
  expect rows[2] == lip.filter(cell => by_table[1].has(cell) != (cell % 9 == 4))
  expect rows[3]
    == [0, 1, 2].filter_map(third => by_table[2].first_where(cell => cell / 24 == third))
  expect rows[4] == lip.filter(cell => by_table[3].has(cell) or 24 <= cell < 48)
  expect tab.count(css(`.mark[title="Fast on day 153"]`)) == 1
}

test "finishing keeps to the routine, and ends the care" {
  tab = open_tab("/")
  expect tab.is_visible("Feast") and tab.is_disabled("How often")
  tab.type("Routine", "Routine chill")
  tab.type("How often", "every 90 days")
  tab.click("Finish")
  expect text_of(tab, "#age") == "Day 360 of 360" and not tab.is_visible("Feast")
  expect tab.count(css(".mark.care-chill")) == 3
  for day in [180, 270, 360] {
    expect tab.count(css(".mark[title='Chill on day {day}']")) == 1
  }
}

test "two tabs can grow one snail at once, and a reload keeps every day" {
  (first, second) = (open_tab("/"), open_tab("/"))
  for tab in [first, second] {
    tab.type("Pace", "Slow")
    tab.click("Grow")
  }

  wait(1200ms)
  for tab in [first, second] { tab.click("Pause") }
  second.click("Chill")
  first.reload()
  expect text_of(first, "#age") == "Day 155 of 360"
  expect first.count(css(".mark[title='Chill on day 155']")) == 1
}
