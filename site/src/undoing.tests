// The Undo button.
import test_tabs { BrowserTab, css, open_tab, wait }
import ./helpers { add_routine, plan_day, planned_marks, saved_tank, text_of }
import ./rules/tank { Tank }

with test_tabs

const no_repeat = "Forecast: it would be Triangles, with no repeat."

// Presses Undo, and returns what the page says of it.
fn undo(tab: BrowserTab) -> Text {
  tab.click("Undo")
  text_of(tab, "#report")
}

test "Undo takes back a planned day, and is disabled before and after" {
  tab = open_tab("/")
  expect tab.is_disabled("Undo")
  plan_day(tab, "fast", "160")
  expect undo(tab) == "Undo changed 1 day." and planned_marks(tab).is_empty()
  expect text_of(tab, "#outlook") == no_repeat and tab.is_disabled("Undo")
  expect saved_tank(tab).snails == Tank().snails
}

test "undoing a routine brings back the days that it wrote over" {
  set_time_limit(120s)
  tab = open_tab("/")
  plan_day(tab, "fast", "160")
  plan_day(tab, "feast", "320")
  add_routine(tab, "Chill", 40, 160, 320)
  expect text_of(tab, "#outlook") == no_repeat
  expect undo(tab) == "Undo changed 5 days."
  expect planned_marks(tab) == ["Fast planned for day 160", "Feast planned for day 320"]
  repeating = "Forecast: it would be Triangles, repeating every 56 rows"
  expect text_of(tab, "#outlook") == "{repeating}, days 195 to 319."
  expect undo(tab) == "Undo changed 1 day."
  expect text_of(tab, "#outlook") == "{repeating}, days 195 to 360."
}

test "Undo leaves a day that already had the routine's care, and doesn't count it" {
  tab = open_tab("/")
  plan_day(tab, "fast", "168")
  add_routine(tab, "Fast", 12, 12, 360)
  expect text_of(tab, "#report") == "The routine planned 18 days."
  expect undo(tab) == "Undo changed 17 days." and planned_marks(tab) == ["Fast planned for day 168"]
}

test "a cleared plan can be brought back, and then outlasts a reload" {
  set_time_limit(120s)
  tab = open_tab("/")
  add_routine(tab, "Fast", 12, 12, 360)
  for step in ["Clear plan", "Clear it"] { tab.click(step) }
  expect undo(tab) == "Undo changed 18 days."
  tab.reload()
  tab.click("Finish")
  expect text_of(tab, "#tally .care-fast") == "20 fasts"
  expect text_of(tab, "#verdict") == "Repeats every 24 rows, days 168 to 360"
}

test "what's refused, canceled or leaves every day as it was isn't a change" {
  set_time_limit(120s)
  tab = open_tab("/")
  for step in ["Clear plan", "Clear it"] { tab.click(step) }
  for _ in 0..2 { plan_day(tab, "fast", "160") }
  for day in ["361", "150"] { plan_day(tab, "chill", day) }
  add_routine(tab, "Chill", 10, 10, 100)
  for step in ["Clear plan", "Cancel"] { tab.click(step) }
  expect undo(tab) == "Undo changed 1 day."
  expect planned_marks(tab).is_empty() and tab.is_disabled("Undo")
}

test "each snail keeps its own changes while other snails and screens are on show" {
  set_time_limit(120s)
  tab = open_tab("/")
  plan_day(tab, "fast", "160")
  for step in ["Breed", "Hatch: egg 1"] { tab.click(step) }
  expect tab.is_disabled("Undo")
  plan_day(tab, "chill", "1")
  for step in ["Catalog", "Tank", "Pip"] { tab.click(step) }
  expect undo(tab) == "Undo changed 1 day."
  expect planned_marks(tab).is_empty() and tab.is_disabled("Undo")
  tab.click("Winkle")
  expect planned_marks(tab) == ["Chill planned for day 1"]
  expect undo(tab) == "Undo changed 1 day." and planned_marks(tab).is_empty()
}

test "twenty changes are undone one at a time" {
  set_time_limit(120s)
  tab = open_tab("/")
  for day in 201..=220 { plan_day(tab, "chill", "{day}") }
  for _ in 0..5 { tab.click("Undo") }
  expect planned_marks(tab) == List.filled_by(15, at => "Chill planned for day {201 + at}")
  for _ in 0..15 { tab.click("Undo") }
  expect planned_marks(tab).is_empty() and tab.is_disabled("Undo")
}

test "Undo leaves the days that have been printed since, and still goes back one change a press" {
  set_time_limit(120s)
  tab = open_tab("/")
  add_routine(tab, "Chill", 1, 151, 155)
  plan_day(tab, "feast", "151")
  for step in ["Feast", "Graze"] { tab.click(step) }
  tank = saved_tank(tab)
  expect undo(tab) == "Undo changed 0 days. Printed days stay as they are."
  expect saved_tank(tab) == tank
  expect undo(tab) == "Undo changed 3 days. Printed days stay as they are."
  expect planned_marks(tab).is_empty() and tab.is_disabled("Undo")
  expect saved_tank(tab).newest().shell().rows == tank.newest().shell().rows
}

test "Undo pauses the snail, and doesn't move the view" {
  set_time_limit(120s)
  tab = open_tab("/")
  plan_day(tab, "fast", "160")
  tab.scroll_by(css(".scroller"), 0.0, 500.0)
  wait(500ms)
  strip = tab.bounding_box(css("#strip"))
  for step in ["Grow", "Undo"] { tab.click(step) }
  wait(500ms)
  expect text_of(tab, "#age") == "Day 150 of 360" and tab.is_visible("Grow")
  expect planned_marks(tab).is_empty() and tab.bounding_box(css("#strip")) == strip
}

test "a routine of grazing thins out the fasts, and a reload keeps its Undo but forgets the list" {
  set_time_limit(120s)
  tab = open_tab("/")
  add_routine(tab, "Fast", 12, 12, 360)
  add_routine(tab, "Graze", 24, 24, 360)
  expect text_of(tab, "#report") == "The routine planned 9 days."
  expect planned_marks(tab) == List.filled_by(9, at => "Fast planned for day {156 + 24 * at}")
  expect text_of(tab, "#outlook") == no_repeat

  expect undo(tab) == "Undo changed 9 days." and tab.is_enabled("Undo")
  tab.reload()
  expect tab.count(css(".planned.care-fast")) == 18 and tab.is_disabled("Undo")
  for step in ["Clear plan", "Clear it"] { tab.click(step) }
  expect text_of(tab, "#report") == "Every unprinted day is now grazing."
  expect planned_marks(tab).is_empty()
}
