// The page as a whole. Each other page test is in a file that's named for its subject, and every
// test with a second window, real or acted out, is in two_windows/.
import test_tabs { css, open_tab }
import ./helpers { plan_day, text_of }

with test_tabs

test "the page survives random use" {
  set_time_limit(120s)
  tab = open_tab("/")
  tab.set_frame_rate(4)
  tab.run_random_steps(60)
}

test "README.md's first shell goes just as it says" {
  set_time_limit(120s)
  tab = open_tab("/")
  expect text_of(tab, ".stage h2, #age, .heredity h3")
    == "Pip | Day 150 of 360 | Inherited table 126"
  expect text_of(tab, "#outlook") == "Forecast: it would be Triangles, with no repeat."
  plan_day(tab, "fast", "160")
  expect text_of(tab, "#report") == "Fast planned for day 160." and tab.is_enabled("Undo")
  expect text_of(tab, "#outlook")
    == "Forecast: it would be Triangles, repeating every 56 rows, days 195 to 360."

  for step in ["As planned", "Finish"] { tab.click(step) }
  repeat = "Repeats every 56 rows, days 195 to 360"
  expect text_of(tab, "#family, #verdict") == "Triangles | {repeat}"

  tab.click("Breed from Pip")
  expect text_of(tab, ".parent h3") == "Mother: Pip, table 126 | Father: Damson, table 90"
  expect tab.count(css(".egg")) == 6
  tab.click("Hatch: egg 4")
  expect text_of(tab, ".stage h2, #descent, #age")
    == "Winkle | Generation 1, from Pip and Damson | Day 0 of 360"

  tab.click("Catalog")
  expect tab.texts(css("tbody tr"))[0] == "Pip Triangles {repeat} 126 0"
  tab.click("Pip")
  expect tab.is_visible("Unroll as wallpaper")
  for step in ["Breed", "Hatch a twin: egg 4"] { tab.click(step) }
  expect text_of(tab, ".stage h2, #descent") == "Nerita | Generation 1, from Pip and Damson"
}
