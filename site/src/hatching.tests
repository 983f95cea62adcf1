// How a hatchling starts its life.
import test_tabs { BrowserTab, css, open_tab, wait }
import ./helpers { add_routine, plan_day, planned_marks, saved_tank, text_of, with_hatchling }

with test_tabs

const how_to_start = "Press Grow, Finish or a care button to start this shell."

test "a twin waits, so it gets none of its sibling's routine" {
  tab = with_hatchling()
  tab.type("Pace", "Brisk")
  add_routine(tab, "Fast", 6, 6, 360)
  for step in ["Finish", "Breed", "Hatch a twin: egg 1"] { tab.click(step) }
  wait(10s)
  expect text_of(tab, ".stage h2, #age, #tally .care-fast") == "Nerita | Day 0 of 360 | 0 fasts"
  expect tab.is_visible("Grow") and tab.is_visible(how_to_start)
  expect tab.value("Pace") == "brisk"

  tab.click("Finish")
  expect text_of(tab, "#age, #tally .care-fast") == "Day 360 of 360 | 0 fasts"
  expect not tab.is_visible(how_to_start)
  tab.click("Winkle")
  expect text_of(tab, "#tally .care-fast") == "60 fasts"
}

test "care gives a hatchling just one day, and Grow sets the days passing" {
  tab = with_hatchling()
  tab.click("Chill")
  wait(10s)
  expect text_of(tab, "#age, #tally .care-chill") == "Day 1 of 360 | 1 chill"
  expect not tab.is_visible(how_to_start)
  tab.click("Grow")
  wait(300ms)
  expect text_of(tab, "#age") == "Day 3 of 360"
}

test "a hatchling waits though another snail was growing, and after a reload" {
  tab = open_tab("/")
  for step in ["Grow", "Breed", "Hatch: egg 1"] { tab.click(step) }
  wait(10s)
  tab.reload()
  wait(10s)
  expect text_of(tab, ".stage h2, #age") == "Winkle | Day 0 of 360" and tab.is_visible(how_to_start)
}

test "the sentence on how to start is where the rows will be, and shows only while it waits" {
  tab = with_hatchling()
  tab.resize(each(1280, 360), 800)
  [frame, first_row, sentence] =
    [".scroller", "#strip", "#start"].map(it => tab.bounding_box(css(it))) else panic("three")
  expect first_row.y < sentence.y and sentence.y + sentence.height < frame.y + frame.height
  tab.click("Grow")
  expect text_of(tab, "#age") == "Day 0 of 360" and not tab.is_visible(how_to_start)
  tab.click("Pause")
  expect tab.is_visible(how_to_start)
}

test "a hatchling with a plan still waits, and its twin has a plan of its own" {
  set_time_limit(120s)
  tab = with_hatchling()
  plan_day(tab, "chill", "1")
  wait(10s)
  expect text_of(tab, "#age") == "Day 0 of 360" and tab.is_visible(how_to_start)
  for step in ["Breed", "Hatch a twin: egg 1"] { tab.click(step) }
  expect planned_marks(tab).is_empty() and tab.value("Day") == ""
  tab.reload()
  tab.click("Finish")
  expect text_of(tab, ".stage h2, #tally .care-chill") == "Nerita | 0 chills"
  for step in ["Winkle", "Finish"] { tab.click(step) }
  expect text_of(tab, "#tally .care-chill") == "1 chill"
  rows = saved_tank(tab).snails[6..].map(snail => snail.shell().rows[1])
  expect List.filled_by(72, cell => cell + 1).filter(cell => rows[0][cell - 1] != rows[1][cell - 1])
    == [5, 14, 23, 32, 41, 50, 59, 68]
}

test "the sentence on how to start doesn't hide a day that the keys reach" {
  tab = with_hatchling()
  tab.type("Day", "200")
  tab.press_in(css(".scroller"), "down")
  expect tab.bounding_box(css("#probe")).overlaps(tab.bounding_box(css(".scroller")))
  expect not tab.bounding_box(css("#chosen")).overlaps(tab.bounding_box(css("#start")))
}
