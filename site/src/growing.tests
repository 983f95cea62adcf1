// When days pass for a snail, and at what pace.
import test_tabs { open_tab, wait }
import ./helpers { text_of }

with test_tabs

test "days pass at the chosen pace, and only while the snail is growing" {
  tab = open_tab("/")
  wait(1s)
  expect text_of(tab, "#age") == "Day 150 of 360"
  tab.type("Pace", "Slow")
  tab.click("Grow")
  wait(1700ms)
  tab.click("Pause")
  wait(1s)
  expect text_of(tab, "#age") == "Day 153 of 360"
}

test "no days are lost while the tab is hidden" {
  tab = open_tab("/")
  tab.click("Grow")
  tab.hide()
  wait(10s)
  expect text_of(tab, "#age") == "Day 150 of 360"
}

test "care and time reach the snail on show, and not a newer one" {
  tab = open_tab("/")
  tab.type("Pace", "Slow")
  for step in ["Breed", "Hatch: egg 1", "Pip", "Chill", "Grow"] { tab.click(step) }
  wait(1200ms)
  expect text_of(tab, ".stage h2, #age") == "Pip | Day 153 of 360"
  tab.click("Finish")
  expect text_of(tab, "#age, #tally span") == "Day 360 of 360 | 1 feast | 2 fasts | 1 chill"
  tab.click("Winkle")
  expect text_of(tab, "#age") == "Day 0 of 360"
}

test "choosing another snail pauses the one that was growing" {
  tab = open_tab("/")
  tab.click("Grow")
  tab.click("Tamsin")
  expect text_of(tab, ".stage h2, #age") == "Tamsin | Day 360 of 360"
  expect text_of(tab, "#looks") == "A cone shell, chestnut on cream"
  tab.click("Pip")
  wait(1s)
  expect text_of(tab, ".shelf [aria-pressed=true]") == "Pip Table 126 Day 150"
}
