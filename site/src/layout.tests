import test_tabs { css, open_tab }

with test_tabs

test "every screen fits a phone and a tablet" {
  tab = open_tab("/")
  tab.resize(each(360, 760), 800)
  for screen in ["Breed", "Catalog", "Tank"] {
    tab.click(screen)
    expect not tab.overflows_horizontally(css("html, .egg, .notes"))
  }

  for step in ["Finish", "Unroll as wallpaper"] { tab.click(step) }
  expect not tab.overflows_horizontally(css("dialog"))
}

test "a narrow shelf opens at its chosen snail" {
  tab = open_tab("/")
  tab.resize(360, 800)
  tab.click("Breed")
  chosen = tab.bounding_box(css("#parent-mother [aria-pressed=true]"))
  expect chosen.x > 0.0 and chosen.x + chosen.width < 360.0
}

test "the page survives random use" {
  set_time_limit(120s)
  tab = open_tab("/")
  tab.set_frame_rate(4)
  tab.run_random_steps(60)
}
