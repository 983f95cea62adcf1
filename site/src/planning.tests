// Choosing a day, and planning days and routines.
import test_tabs { BrowserTab, css, open_tab, wait }
import ./helpers {
  add_routine, click_day, plan_day, planned_marks, point_at_day, saved_tank, tap_day, text_of,
}

with test_tabs

test "routines fill the plan, and a later one replaces an earlier one on its own days" {
  tab = open_tab("/")
  add_routine(tab, "Fast", 12, 12, 360)
  expect text_of(tab, "#report") == "The routine planned 18 days."
  expect planned_marks(tab)[0] == "Fast planned for day 156"
  expect text_of(tab, "#outlook")
    == "Forecast: it would be Triangles, repeating every 24 rows, days 168 to 360."
  add_routine(tab, "Chill", 60, 180, 300)
  expect text_of(tab, "#report") == "The routine planned 3 days."
  tab.reload()
  tab.click("Finish")
  expect text_of(tab, "#tally span") == "1 feast | 17 fasts | 3 chills"
  expect text_of(tab, "#verdict") == "Repeats every 60 rows, days 168 to 359"
}

test "a save with room for one more change of plan takes it, and then says why it can't" {
  tab = open_tab("/")
  tab.click("Graze")
  saved = tab.stored(:unsent, "tank") else panic("the tank is saved")
  tab.store(:unsent, "tank", saved.replace(`"plan_changes":0`, "\"plan_changes\":{(1 << 56) - 1}"))
  for care in ["Fast", "Chill"] { add_routine(tab, care, 1, 200, 200) }
  expect text_of(tab, "#report") == "This tank has no room to record another change of plan."
  expect saved_tank(tab).newest().diary.care_due(200) == :fast
  tab.click("Undo")
  expect text_of(tab, ".refusal") == "This tank has no room to record another change of plan."
  expect saved_tank(tab).newest().diary.care_due(200) == :fast and not tab.is_disabled("Undo")
}

test "a day is chosen by pointer, keys or number, and can be set back to grazing" {
  tab = open_tab("/")
  click_day(tab, 160)
  point_at_day(tab, 170)
  tab.click("Plan fast")
  expect text_of(tab, "#report, .choices [aria-pressed=true]")
    == "Plan fast | Fast planned for day 160."
  tab.press_in(css(".scroller"), "down")
  tab.click("Plan chill")
  plan_day(tab, "chill", "360")
  expect planned_marks(tab)
    == ["Fast planned for day 160", "Chill planned for day 161", "Chill planned for day 360"]
  plan_day(tab, "graze", "161")
  expect planned_marks(tab) == ["Fast planned for day 160", "Chill planned for day 360"]
}

test "the steps keep to the unprinted days, and only Show moves the view" {
  tab = open_tab("/")
  for _ in 0..2 { tab.click("Earlier day") }
  expect tab.value("Day") == "151"
  strip = tab.bounding_box(css("#strip"))
  plan_day(tab, "fast", "359")
  for _ in 0..2 { tab.click("Later day") }
  expect tab.value("Day") == "360" and tab.bounding_box(css("#strip")) == strip
  tab.click("Show this day")
  expect tab.bounding_box(css("#chosen")).overlaps(tab.bounding_box(css(".scroller")))
}

test "planning pauses the snail and prints nothing" {
  set_time_limit(120s)
  tab = open_tab("/")
  tab.type("Day", "200")
  tab.press_in(css(".scroller"), "up")
  tab.click("Grow")
  match each("care", "number", "keys", "routine", "clear") {
    "care" => tab.click("Plan fast")
    "number" => tab.type("Day", "210")
    "keys" => tab.press_in(css(".scroller"), "down")
    "routine" => add_routine(tab, "Fast", 2, 151, 200)
    else => for step in ["Clear plan", "Cancel"] { tab.click(step) }
  }

  wait(500ms)
  expect text_of(tab, "#age") == "Day 150 of 360" and tab.is_visible("Grow")
}

test "a bad day or routine is refused in words, and Clear plan asks first" {
  set_time_limit(120s)
  tab = open_tab("/")
  plan_day(tab, "fast", "160")
  saved = saved_tank(tab)
  plan_day(tab, "chill", "150")
  expect text_of(tab, ".refusal") == "Day 150 is already printed, so it can't be planned."
  for day in ["361", "200.5"] {
    plan_day(tab, "chill", day)
    expect text_of(tab, ".refusal") == "The day has to be a whole number from 1 to 360."
  }

  add_routine(tab, "Chill", 0, 200, 300)
  expect text_of(tab, ".refusal") == "The interval has to be a whole number from 1 to 360."
  add_routine(tab, "Chill", 10, 300, 200)
  expect text_of(tab, ".refusal") == "The first day can't be after the last."
  add_routine(tab, "Chill", 10, 10, 100)
  expect text_of(tab, "#report") == "The routine planned 0 days."
  for step in ["Clear plan", "Cancel"] { tab.click(step) }
  expect saved_tank(tab) == saved and planned_marks(tab) == ["Fast planned for day 160"]

  for step in ["Clear plan", "Clear it"] { tab.click(step) }
  expect planned_marks(tab).is_empty()
    and text_of(tab, "#outlook") == "Forecast: it would be Triangles, with no repeat."
  expect text_of(tab, "#tally span") == "1 feast | 2 fasts | 0 chills"
}

test "a care button replaces the plan for the next day alone" {
  tab = open_tab("/")
  plan_day(tab, "chill", "151")
  plan_day(tab, "feast", "152")
  expect text_of(tab, "#outlook") == "Forecast: it would be Triangles, with no repeat."
  tab.click("Graze")
  expect text_of(tab, "#age, #tally .care-chill") == "Day 151 of 360 | 0 chills"
  expect planned_marks(tab) == ["Feast planned for day 152"]
  expect text_of(tab, "#outlook")
    == "Forecast: it would be Triangles, repeating every 56 rows, days 215 to 360."
}

test "selecting the Day field's text, and letting go over the shell, keeps the day" {
  tab = open_tab("/")
  tab.type("Day", "200")
  tab.point_at("Day", 40.0, 10.0)
  tab.pointer_down()
  point_at_day(tab, 142)
  tab.pointer_up()
  expect tab.value("Day") == "200"
  tab.click("Plan fast")
  expect planned_marks(tab) == ["Fast planned for day 200"]

  tap_day(tab, 160)
  expect tab.value("Day") == "160"
}

test "a press chooses a day and pauses the snail only if it begins and ends on the shell" {
  set_time_limit(120s)
  tab = open_tab("/")
  tab.type("Day", "200")
  tab.type("Pace", "Slow")
  tab.click("Grow")
  press_on = each("#day", "#reason", "#age", ".turntable", ".cares .care-fast", ".scroller")

  // A press that only begins on the shell mustn't count towards the next one.
  point_at_day(tab, 160)
  tab.pointer_down()
  tab.point_at(css("#outlook"), 5.0, 5.0)
  tab.pointer_up()

  tab.point_at(css(press_on), 8.0, 8.0)
  tab.pointer_down()
  point_at_day(tab, 160)
  tab.pointer_up()
  expect tab.value("Day") == "200" and tab.is_visible("Pause")

  click_day(tab, 165)
  expect tab.value("Day") == "165" and tab.is_visible("Grow")
}

test "only a left click on an unprinted day pauses the snail" {
  set_time_limit(120s)
  tab = open_tab("/")
  tab.type("Pace", "Slow")
  tab.click("Grow")
  click_day(tab, 140)
  wait(600ms)
  expect text_of(tab, "#age, #report") == "Day 151 of 360 | Day 140 is printed."

  point_at_day(tab, 170)
  tab.right_click(css(".sheet"))
  wait(500ms)
  expect tab.value("Day") == "140" and text_of(tab, "#age") == "Day 152 of 360"

  click_day(tab, 170)
  wait(1s)
  expect text_of(tab, "#age, #report") == "Day 152 of 360 | Grazing planned for day 170."
  expect tab.is_visible("Grow")
}
