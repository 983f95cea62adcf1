import test_tabs { BrowserTab, TestColor, css, open_tab, wait }
import ./helpers {
  add_routine, drawn_row, grazed, rows_scrolled_past, saved_tank, spiral_colors, text_of,
}

with test_tabs

test "days pass at the chosen pace, and only while the snail is growing" {
  tab = open_tab("/")
  wait(1s)
  expect text_of(tab, "#age") == "Day 150 of 360"
  tab.type("Pace", "Slow")
  tab.click("Grow")
  wait(1700ms)
  tab.click("Pause")
  wait(1s)
  expect text_of(tab, "#age") == "Day 153 of 360"
}

test "no days are lost while the tab is hidden" {
  tab = open_tab("/")
  tab.click("Grow")
  tab.hide()
  wait(10s)
  expect text_of(tab, "#age") == "Day 150 of 360"
}

test "each kind of care draws the row that its button describes" {
  tab = open_tab("/")
  for care in ["Graze", "Chill", "Fast", "Feast"] { tab.click(care) }
  rows = [150, 151, 152, 153, 154].map(day => drawn_row(tab, day, :coral))
  by_table = rows.map(row => grazed(row, 126))
  lip = List.filled_by(72, cell => cell)
  expect not rows[0].is_empty() and rows[1] == by_table[0]
  expect rows[2] == lip.filter(cell => by_table[1].has(cell) != (cell % 9 == 4))
  expect rows[3]
    == [0, 1, 2].filter_map(third => by_table[2].first_where(cell => cell / 24 == third))
  expect rows[4] == lip.filter(cell => by_table[3].has(cell) or 24 <= cell < 48)
  expect tab.count(css(`.mark[title="Fast on day 153"]`)) == 1
}

test "finishing keeps to the routine, and ends the care" {
  tab = open_tab("/")
  expect tab.is_visible("Feast")
  add_routine(tab, "Chill", 90, 90, 360)
  tab.click("Finish")
  expect text_of(tab, "#age") == "Day 360 of 360" and not tab.is_visible("Feast")
  expect text_of(tab, "#tally span") == "1 feast | 2 fasts | 3 chills"
  expect tab.count(css(".mark.care-chill")) == 3
  for day in [180, 270, 360] {
    expect tab.count(css(".mark[title='Chill on day {day}']")) == 1
  }
}

test "a routine is kept as the days pass, and care by hand replaces it for a day" {
  tab = open_tab("/")
  add_routine(tab, "Chill", 6, 6, 162)
  for _ in 151..=156 { tab.click("Graze") }
  tab.type("Pace", "Slow")
  tab.click("Grow")
  wait(3700ms)
  expect text_of(tab, "#age") == "Day 163 of 360" and tab.count(css(".mark.care-chill")) == 1
  expect tab.count(css(".mark[title='Chill on day 162']")) == 1
}

test "care and time reach the snail on show, and not a newer one" {
  tab = open_tab("/")
  tab.type("Pace", "Slow")
  for step in ["Breed", "Hatch: egg 1", "Pip", "Chill", "Grow"] { tab.click(step) }
  wait(1200ms)
  expect text_of(tab, ".stage h2, #age") == "Pip | Day 153 of 360"
  tab.click("Finish")
  expect text_of(tab, "#age, #tally span") == "Day 360 of 360 | 1 feast | 2 fasts | 1 chill"
  tab.click("Winkle")
  expect text_of(tab, "#age") == "Day 0 of 360"
}

test "of two tabs that grow one snail, the later takes over, and a reload keeps every day" {
  set_time_limit(120s)
  (first, second) = (open_tab("/"), open_tab("/"))
  for tab in [first, second] {
    tab.type("Pace", "Slow")
    tab.click("Grow")
  }

  wait(1200ms)
  expect first.is_visible("Grow")
  second.click("Pause")
  second.click("Chill")
  first.reload()
  expect text_of(first, "#age") == "Day 153 of 360"
  expect first.count(css(".mark[title='Chill on day 153']")) == 1
}

// Of two saves that overlap, a browser keeps only one. So the first tab has to be quiet by the time
// that a press in the second is let go.
test "no tab saves once the person has turned to another, by mouse, finger or keys" {
  set_time_limit(120s)
  (first, second) = (open_tab("/"), open_tab("/"))
  first.click("Grow")
  wait(300ms)
  match each("mouse", "finger", "keys") {
    "mouse" => {
      second.hover("Chill")
      second.pointer_down()
    }
    "finger" => second.finger_down("Chill", 9.0, 9.0)
    else => second.focus("Chill")
  }

  wait(1s)
  expect saved_tank(first).newest().diary.age == 152 and first.is_visible("Grow")
}

test "opening a second window pauses the snail, and so does switching back to it" {
  set_time_limit(120s)
  first = open_tab("/")
  first.type("Pace", "Slow")
  first.click("Grow")
  wait(1200ms)
  second = open_tab("/")
  wait(1s)
  expect first.is_visible("Grow")
  for tab in [first, second] { expect text_of(tab, "#age") == "Day 152 of 360" }

  second.hide()
  first.click("Grow")
  wait(1200ms)
  second.show()
  wait(1s)
  expect first.is_visible("Grow")
  for tab in [first, second] { expect text_of(tab, "#age") == "Day 154 of 360" }
}

test "choosing another snail pauses the one that was growing" {
  tab = open_tab("/")
  tab.click("Grow")
  tab.click("Tamsin")
  expect text_of(tab, ".stage h2, #age") == "Tamsin | Day 360 of 360"
  expect text_of(tab, "#looks") == "A cone shell, chestnut on cream"
  tab.click("Pip")
  wait(1s)
  expect text_of(tab, ".shelf [aria-pressed=true]") == "Pip Table 126 Day 150"
}

test "a drag turns the shell, until it's let go" {
  tab = open_tab("/")
  at_first = spiral_colors(tab)
  tab.point_at(css(".turntable"), 250.0, 300.0)
  tab.pointer_down()
  tab.point_at(css(".turntable"), 330.0, 300.0)
  tab.pointer_up()
  turned = spiral_colors(tab)
  tab.point_at(css(".turntable"), 100.0, 400.0)
  expect turned != at_first and spiral_colors(tab) == turned
}

test "one arrow key undoes the turn of its opposite" {
  tab = open_tab("/")
  at_first = spiral_colors(tab)
  tab.press_in(css(".turntable"), "left")
  expect spiral_colors(tab) != at_first
  tab.press("right")
  expect spiral_colors(tab) == at_first
}

fn is_lip_in_view(tab: BrowserTab) -> Bool {
  (strip, window) = (tab.bounding_box(css("#strip")), tab.bounding_box(css(".scroller")))
  age = text_of(tab, "#age").words().list()[1].to_int() else panic("the day is shown")
  window.y < strip.y + strip.height * F64(age + 1) / 361.0 <= window.y + window.height
}

test "the lip is in view at first, and stays there as the shell grows" {
  tab = open_tab("/")
  wait(100ms)
  expect is_lip_in_view(tab)
  tab.resize(1700, 700)
  wait(100ms)
  expect is_lip_in_view(tab)
  tab.click("Grow")
  wait(1050ms)
  expect is_lip_in_view(tab)
  tab.click("Finish")
  expect is_lip_in_view(tab)
  tab.resize(1700, 1200)
  tab.click("Tamsin")
  tab.resize(1700, 700)
  wait(100ms)
  expect is_lip_in_view(tab)
}

test "the lip stays in view for someone who tabs past it to Grow" {
  tab = open_tab("/")
  tab.press_in("Spin", "tab")
  wait(100ms)
  for key in ["tab", "enter"] { tab.press(key) }
  wait(1050ms)
  expect text_of(tab, "#age") == "Day 158 of 360" and is_lip_in_view(tab)
}

test "moving the focus round the page, either way, never scrolls the unrolled shell" {
  set_time_limit(120s)
  tab = open_tab("/")
  tab.resize(each(1280, 390), 800)
  wait(100ms)
  at_first = rows_scrolled_past(tab)
  for key in ["tab", "shift+tab"] {
    for _ in 0..20 {
      tab.press(key)
      expect rows_scrolled_past(tab) == at_first
    }
  }
}

test "the shell spins until it's reset" {
  tab = open_tab("/")
  tab.set_frame_rate(10)
  at_first = spiral_colors(tab)
  tab.click("Spin")
  expect spiral_colors(tab) != at_first
  tab.click("Reset")
  expect spiral_colors(tab) == at_first and not tab.is_visible("Reset")
}

test "a touch that's interrupted doesn't keep hold of the shell" {
  tab = open_tab("/")
  tab.set_frame_rate(10)
  tab.click("Spin")
  tab.finger_down(css(".turntable"), 250.0, 300.0)
  held = spiral_colors(tab)
  expect spiral_colors(tab) == held
  tab.cancel_touch()
  expect spiral_colors(tab) != held
}
