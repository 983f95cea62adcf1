// Turning to one window pauses the snail in another.
import test_tabs { css, open_tab, wait }
import ../helpers { saved_tank, text_of }

with test_tabs

test "of two windows that grow one snail, the later takes over, and a reload keeps every day" {
  set_time_limit(120s)
  (first, second) = (open_tab("/"), open_tab("/"))
  for tab in [first, second] {
    tab.type("Pace", "Slow")
    tab.click("Grow")
  }

  wait(1200ms)
  expect first.is_visible("Grow")
  second.click("Pause")
  second.click("Chill")
  first.reload()
  expect text_of(first, "#age") == "Day 153 of 360"
  expect first.count(css(".mark[title='Chill on day 153']")) == 1
}

// Of two saves that overlap, a browser keeps only one. So the first window has to be quiet by the
// time that a press in the second is let go.
test "no window saves once the person has turned to another, by mouse, finger or keys" {
  set_time_limit(120s)
  (first, second) = (open_tab("/"), open_tab("/"))
  first.click("Grow")
  wait(300ms)
  match each("mouse", "finger", "keys") {
    "mouse" => {
      second.hover("Chill")
      second.pointer_down()
    }
    "finger" => second.finger_down("Chill", 9.0, 9.0)
    else => second.focus("Chill")
  }

  wait(1s)
  expect saved_tank(first).newest().diary.age == 152 and first.is_visible("Grow")
}

test "opening a second window pauses the snail, and so does switching back to it" {
  set_time_limit(120s)
  first = open_tab("/")
  first.type("Pace", "Slow")
  first.click("Grow")
  wait(1200ms)
  second = open_tab("/")
  wait(1s)
  expect first.is_visible("Grow")
  for tab in [first, second] { expect text_of(tab, "#age") == "Day 152 of 360" }

  second.hide()
  first.click("Grow")
  wait(1200ms)
  second.show()
  wait(1s)
  expect first.is_visible("Grow")
  for tab in [first, second] { expect text_of(tab, "#age") == "Day 154 of 360" }
}
