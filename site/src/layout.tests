// The page on a phone or a tablet.
import test_tabs { BrowserTab, css, open_blank_tab, open_tab, wait }
import ./helpers { add_routine, cell_pixels, drawn_row, middle_of, planned_marks, tap_day, text_of }

with test_tabs

test "every screen fits a phone and a tablet" {
  tab = open_tab("/")
  tab.resize(each(360, 760), 800)
  for screen in ["Breed", "Catalog", "Tank"] {
    tab.click(screen)
    expect not tab.overflows_horizontally(css("html, .egg, .notes"))
  }

  for step in ["Finish", "Unroll as wallpaper"] { tab.click(step) }
  expect not tab.overflows_horizontally(css("dialog"))
}

fn phone() -> BrowserTab {
  tab = open_blank_tab()
  tab.add_touch_screen()
  tab.resize(390, 800)
  tab.visit("/")
  wait(100ms)
  tab
}

fn is_on_screen(tab: BrowserTab, selector: Str) -> Bool {
  tab.bounding_boxes(css(selector)).all(box => box.y >= 0.0 and box.y + box.height <= 800.0)
}

test "a phone's first screen has 60 printed rows, some of the forecast, Grow and the care buttons" {
  tab = phone()
  (frame, lip) = (tab.bounding_box(css(".scroller")), tab.bounding_box(css("#unprinted")).y)
  expect tab.bounding_box(css("#strip")).height == cell_pixels * 361.0
  expect lip - frame.y >= cell_pixels * 60.0 and frame.y + frame.height - lip >= cell_pixels * 15.0
  expect is_on_screen(tab, ".scroller, .line button, .care, .day, .choices, #report")
}

test "a finger that misses its day can step to it, and see the forecast change" {
  tab = phone()
  strip = tab.bounding_box(css("#strip"))
  tap_day(tab, 162)
  for step in ["Earlier day", "Earlier day", "Plan fast"] { tab.tap(step) }
  expect planned_marks(tab) == ["Fast planned for day 160"]
    and drawn_row(tab, 160, :coral) == [0, 24, 55]
  expect tab.bounding_box(css("#strip")) == strip and is_on_screen(tab, ".scroller, #outlook")
  expect tab.bounding_box(css(".planned")).overlaps(tab.bounding_box(css(".scroller")))
}

test "a finger can plan a day and undo it on the first screen, which holds still" {
  set_time_limit(120s)
  tab = phone()
  parts = css("#strip, .scroller, .line button, .care, .day > *, .choices, #report")
  (places, row) = (tab.bounding_boxes(parts), drawn_row(tab, 160, :coral))
  tap_day(tab, 160)
  tab.tap("Plan fast")
  expect drawn_row(tab, 160, :coral) == [0, 24, 55]
  tab.tap("Undo")
  expect text_of(tab, "#report") == "Undo changed 1 day." and drawn_row(tab, 160, :coral) == row
  expect tab.bounding_boxes(parts) == places and is_on_screen(tab, ".strip, .day, #report")
  expect tab.bounding_box(css("#chosen")).overlaps(tab.bounding_box(css(".scroller")))
}

test "a narrower phone still has Undo and Clear plan in the day's row" {
  tab = phone()
  tab.resize(360, 800)
  expect tab.bounding_box(css(".day")).height == tab.bounding_box("Later day").height
}

test "a finger that scrolls the shell chooses no day" {
  tab = phone()
  strip = tab.bounding_box(css("#strip"))
  (from, to) = (middle_of(162), middle_of(130))
  tab.finger_down(css(".sheet"), from.0, from.1)
  tab.finger_move(css(".sheet"), to.0, to.1)
  tab.finger_up()
  expect tab.bounding_box(css("#strip")).y < strip.y and tab.value("Day") == ""
}

test "a phone keeps the forecast in sight while a routine is planned" {
  tab = phone()
  add_routine(tab, "Fast", 12, 12, 360)
  expect text_of(tab, "#report") == "The routine planned 18 days."
  expect is_on_screen(tab, ".strip, #report, details")
  expect not tab.bounding_box(css("#report")).overlaps(tab.bounding_box(css(".strip")))
}

test "a narrow shelf opens at its chosen snail" {
  tab = open_tab("/")
  tab.resize(360, 800)
  tab.click("Breed")
  chosen = tab.bounding_box(css("#parent-mother [aria-pressed=true]"))
  expect chosen.x > 0.0 and chosen.x + chosen.width < 360.0
}
