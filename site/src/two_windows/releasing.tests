// What one window does when a snail is released in another.
import json
import test_tabs { css, open_tab, wait }
import ../helpers { saved_tank, text_of, with_growing_hatchling }

with test_tabs

test "a growing snail can be released from another window" {
  set_time_limit(120s)
  tab = with_growing_hatchling()
  other = open_tab("/")
  for step in ["Release", "Let it go"] { other.click(step) }
  wait(1s)
  expect text_of(tab, ".stage h2, #age") == "Pip | Day 150 of 360"
}

test "a release that arrives while the snail is still growing doesn't set the next one growing" {
  tab = with_growing_hatchling()
  var tank = saved_tank(tab)
  tank.release(6)
  tab.store(:unsent, "tank", json.encode(tank))
  wait(1s)
  expect text_of(tab, ".stage h2, #age") == "Pip | Day 150 of 360"
}

test "a release takes only the snail that was asked about, even if another is on show by then" {
  set_time_limit(120s)
  tab = with_growing_hatchling()
  for step in ["Breed", "Hatch: egg 2", "Release"] { tab.click(step) }
  other = open_tab("/")
  for step in ["Release", "Let it go"] { other.click(step) }
  tab.click("Let it go")
  expect text_of(tab, ".stage h2") == "Winkle" and tab.count(css(".shelf button")) == 7
}

test "an egg doesn't hatch once another window has released its mother" {
  tab = with_growing_hatchling()
  for step in ["Finish", "Breed from Winkle"] { tab.click(step) }
  var tank = saved_tank(tab)
  tank.release(6)
  tab.store(:unsent, "tank", json.encode(tank), is_heard: false)
  tab.click("Hatch: egg 1")
  expect tab.is_visible("That egg can't hatch, since one of its parents has left the tank.")
  tab.click("Hatch: egg 1")
  expect text_of(tab, ".stage h2, #descent") == "Nerita | Generation 1, from Tamsin and Damson"
}

test "the snail that takes a released one's place stays on show when another window hatches" {
  tab = with_growing_hatchling()
  for step in ["Release", "Let it go"] { tab.click(step) }
  var tank = saved_tank(tab)
  expect tank.hatch(tank.lay_clutch(1, 2, 0)[0]) == 7
  tab.store(:unsent, "tank", json.encode(tank))
  tab.click("Chill")
  expect text_of(tab, ".stage h2, #age") == "Pip | Day 151 of 360"
}
