// What each kind of care prints, whether it's given by hand or by the plan.
import test_tabs { css, open_tab, wait }
import ./helpers { add_routine, drawn_row, grazed, text_of }

with test_tabs

test "each kind of care draws the row that its button describes" {
  tab = open_tab("/")
  for care in ["Graze", "Chill", "Fast", "Feast"] { tab.click(care) }
  rows = [150, 151, 152, 153, 154].map(day => drawn_row(tab, day, :coral))
  by_table = rows.map(row => grazed(row, 126))
  lip = List.filled_by(72, cell => cell)
  expect not rows[0].is_empty() and rows[1] == by_table[0]
  expect rows[2] == lip.filter(cell => by_table[1].has(cell) != (cell % 9 == 4))
  expect rows[3]
    == [0, 1, 2].filter_map(third => by_table[2].first_where(cell => cell / 24 == third))
  expect rows[4] == lip.filter(cell => by_table[3].has(cell) or 24 <= cell < 48)
  expect tab.count(css(`.mark[title="Fast on day 153"]`)) == 1
}

test "finishing keeps to the routine, and ends the care" {
  tab = open_tab("/")
  expect tab.is_visible("Feast")
  add_routine(tab, "Chill", 90, 90, 360)
  tab.click("Finish")
  expect text_of(tab, "#age") == "Day 360 of 360" and not tab.is_visible("Feast")
  expect text_of(tab, "#tally span") == "1 feast | 2 fasts | 3 chills"
  expect tab.count(css(".mark.care-chill")) == 3
  for day in [180, 270, 360] {
    expect tab.count(css(".mark[title='Chill on day {day}']")) == 1
  }
}

test "a routine is kept as the days pass, and care by hand replaces it for a day" {
  tab = open_tab("/")
  add_routine(tab, "Chill", 6, 6, 162)
  for _ in 151..=156 { tab.click("Graze") }
  tab.type("Pace", "Slow")
  tab.click("Grow")
  wait(3700ms)
  expect text_of(tab, "#age") == "Day 163 of 360" and tab.count(css(".mark.care-chill")) == 1
  expect tab.count(css(".mark[title='Chill on day 162']")) == 1
}
