// When the unrolled shell scrolls, and when it holds still.
import test_tabs { BrowserTab, css, open_tab, wait }
import ./helpers { add_routine, rows_scrolled_past, text_of }

with test_tabs

fn is_lip_in_view(tab: BrowserTab) -> Bool {
  (strip, window) = (tab.bounding_box(css("#strip")), tab.bounding_box(css(".scroller")))
  age = text_of(tab, "#age").words().list()[1].to_int() else panic("the day is shown")
  window.y < strip.y + strip.height * F64(age + 1) / 361.0 <= window.y + window.height
}

test "the lip is in view at first, and stays there as the shell grows" {
  tab = open_tab("/")
  wait(100ms)
  expect is_lip_in_view(tab)
  tab.resize(1700, 700)
  wait(100ms)
  expect is_lip_in_view(tab)
  tab.click("Grow")
  wait(1050ms)
  expect is_lip_in_view(tab)
  tab.click("Finish")
  expect is_lip_in_view(tab)
  tab.resize(1700, 1200)
  tab.click("Tamsin")
  tab.resize(1700, 700)
  wait(100ms)
  expect is_lip_in_view(tab)
}

test "the lip stays in view for someone who tabs past it to Grow" {
  tab = open_tab("/")
  tab.press_in("Spin", "tab")
  wait(100ms)
  for key in ["tab", "enter"] { tab.press(key) }
  wait(1050ms)
  expect text_of(tab, "#age") == "Day 158 of 360" and is_lip_in_view(tab)
}

test "moving the focus round the page, either way, never scrolls the unrolled shell" {
  set_time_limit(120s)
  tab = open_tab("/")
  tab.resize(each(1280, 390), 800)
  wait(100ms)
  at_first = rows_scrolled_past(tab)
  for key in ["tab", "shift+tab"] {
    for _ in 0..20 {
      tab.press(key)
      expect rows_scrolled_past(tab) == at_first
    }
  }
}

test "the view holds still while the plan changes, and goes back to the lip for a new row" {
  tab = open_tab("/")
  tab.scroll_by(css(".scroller"), 0.0, 500.0)
  wait(500ms)
  far_down = rows_scrolled_past(tab)
  add_routine(tab, "Chill", 7, 151, 360)
  expect far_down > 200.0 and rows_scrolled_past(tab) == far_down
  tab.click("Graze")
  expect rows_scrolled_past(tab) < 151.0
}
