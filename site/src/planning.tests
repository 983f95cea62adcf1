import test_tabs { css, open_tab, wait }
import ./helpers { add_routine, saved_tank, text_of }

with test_tabs

test "routines fill the plan, and a later one replaces an earlier one on its own days" {
  tab = open_tab("/")
  add_routine(tab, "Fast", 12, 12, 360)
  expect text_of(tab, "#report") == "The routine planned 18 days."
  add_routine(tab, "Chill", 60, 180, 300)
  expect text_of(tab, "#report") == "The routine planned 3 days."
  tab.reload()
  tab.click("Finish")
  expect text_of(tab, "#tally span") == "1 feast | 17 fasts | 3 chills"
  expect text_of(tab, "#verdict") == "Repeats every 60 rows, days 168 to 359"
}

test "a save with room for one more change of plan takes it, and then says why it can't" {
  tab = open_tab("/")
  tab.click("Graze")
  saved = tab.stored(:unsent, "tank") else panic("the tank is saved")
  tab.store(:unsent, "tank", saved.replace(`"plan_changes":0`, "\"plan_changes\":{(1 << 56) - 1}"))
  for care in ["Fast", "Chill"] { add_routine(tab, care, 1, 200, 200) }
  expect text_of(tab, "#report") == "This tank has no room to record another change of plan."
  expect saved_tank(tab).newest().diary.care_due(200) == :fast
}
