// The forecast, on the unrolled shell, in words and as a spiral.
import test_tabs { BrowserTab, TestColor, css, open_tab, wait }
import ./helpers {
  add_routine, cell_pixels, drawn_row, grazed, plan_day, planned_marks, saved_tank, spiral_colors,
  text_of,
}

with test_tabs

test "the forecast carries on from the lip, and changes as soon as the plan does" {
  tab = open_tab("/")
  before = [150, 159, 160].map(day => drawn_row(tab, day, :coral))
  expect drawn_row(tab, 151, :coral) == grazed(before[0], 126)
    and before[2] == grazed(before[1], 126)
  add_routine(tab, "Fast", 1, 160, 160)
  expect [150, 159, 160].map(day => drawn_row(tab, day, :coral))
    == [before[0], before[1], [0, 24, 55]]
  expect drawn_row(tab, 360, :coral) == grazed(drawn_row(tab, 359, :coral), 126)
  expect tab.count(css(".mark.planned")) == 1
    and tab.is_visible(css(".mark[title='Fast planned for day 160']"))
  expect text_of(tab, "#age, #tally .care-fast") == "Day 150 of 360 | 2 fasts"
}

test "just the unprinted rows are shaded" {
  tab = open_tab("/")
  tab.click("Graze")
  (strip, shade) = (tab.bounding_box(css("#strip")), tab.bounding_box(css("#unprinted")))
  expect ((shade.y - strip.y) / cell_pixels).round() == 152.0
    and (shade.height / cell_pixels).round() == 209.0
  tab.click("Finish")
  expect tab.count(css("#unprinted")) == 0
}

test "a snail prints its forecast, whether it's finished at once or grown across a reload" {
  set_time_limit(120s)
  tab = open_tab("/")
  tab.set_frame_rate(4)
  add_routine(tab, "Fast", 1, 160, 160)
  forecast = saved_tank(tab).newest().forecast().shell().rows
  if each(false, true) {
    for time in [200ms, 9s] {
      tab.reload()
      tab.type("Pace", "Brisk")
      tab.click("Grow")
      wait(time)
    }
  } else {
    tab.click("Finish")
  }

  expect saved_tank(tab).newest().shell().rows == forecast
  expect text_of(tab, "#tally .care-fast") == "3 fasts"
  expect text_of(tab, "#verdict") == "Repeats every 56 rows, days 195 to 360"
}

test "a forecast cell explains itself, and says that it's still to come" {
  tab = open_tab("/")
  add_routine(tab, "Feast", 1, 151, 152)
  tab.focus(css(".scroller"))
  for key in ["down", "down", "down", "left"] { tab.press(key) }
  expect text_of(tab, "#reason")
    == "Day 152, cell 36, still to come: on-on-on gives off, from a wild father. But the feast would turn it on."
  for _ in 0..2 { tab.click("Feast") }
  expect text_of(tab, "#reason")
    == "Day 152, cell 36: on-on-on gives off, from a wild father. But the feast turned it on."
}

test "the forecast names a family and a repeat, which the catalog lists only once they're printed" {
  set_time_limit(120s)
  tab = open_tab("/")
  expect text_of(tab, "#outlook") == "Forecast: it would be Triangles, with no repeat."
  plan_day(tab, "fast", "160")
  expect text_of(tab, "#outlook")
    == "Forecast: it would be Triangles, repeating every 56 rows, days 195 to 360."
  tab.click("Breed")
  expect tab.count(css(".parent [aria-label=Pip]")) == 0
  tab.click("Catalog")
  expect tab.count(css("tbody tr")) == 5
  for step in ["Tank", "Finish"] { tab.click(step) }
  expect tab.count(css("#outlook")) == 0
  tab.click("Catalog")
  expect tab.texts(css("tbody tr"))[0]
    == "Pip Triangles Repeats every 56 rows, days 195 to 360 126 0"
}

test "a switch shows the spiral that Finish then prints, and labels it a forecast" {
  set_time_limit(120s)
  tab = open_tab("/")
  printed = spiral_colors(tab)
  expect not tab.is_visible("Forecast for day 360")
  tab.click("As planned")
  grazing = spiral_colors(tab)
  plan_day(tab, "fast", "160")
  forecast = spiral_colors(tab)
  expect printed != grazing and grazing != forecast and tab.is_visible("Forecast for day 360")
  tab.click("As planned")
  expect spiral_colors(tab) == printed
  for step in ["As planned", "Finish"] { tab.click(step) }
  expect spiral_colors(tab) == forecast and not tab.is_visible("Forecast for day 360")
}

test "care that changes nothing has a mark that says so, planned or printed, and still counts" {
  set_time_limit(120s)
  tab = open_tab("/")
  plan_day(tab, "fast", "160")
  rows = saved_tank(tab).newest().forecast().shell().rows
  plan_day(tab, "feast", "176")
  expect planned_marks(tab)[1] == "Feast planned for day 176" and tab.count(css(".idle")) == 0
  tab.click("Plan graze")
  plan_day(tab, "feast", "175")
  expect planned_marks(tab)
    == ["Fast planned for day 160", "Feast planned for day 175 changes nothing"]
  expect text_of(tab, "#report") == "Feast planned for day 175 changes nothing."
  expect saved_tank(tab).newest().forecast().shell().rows == rows
  tab.click("Finish")
  expect tab.attribute(css(".idle"), "title") == "Feast on day 175 changed nothing"
  expect tab.count(css(".mark[title='Fast on day 160']")) == 1
  expect text_of(tab, "#tally .care-feast") == "2 feasts"
}

test "the longest reason doesn't move the sheet" {
  tab = open_tab("/")
  tab.resize(each(1280, 360), 800)
  plan_day(tab, "fast", "160")
  plan_day(tab, "feast", "175")
  frame = tab.bounding_box(css(".scroller"))
  tab.press_in(css(".scroller"), "left")
  expect tab.has_text(css("#reason"), "The feast changes nothing in this row.")
  expect tab.bounding_box(css(".scroller")).height == frame.height
}
