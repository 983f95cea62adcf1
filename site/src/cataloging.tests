// The catalog, and the family and repeat that a finished shell is given.
import json
import test_tabs { css, open_tab, wait }
import ./helpers { add_routine, drawn_row, text_of }
import ./rules/diary { Diary }
import ./rules/helpers as rule_helpers { snail_of_table }
import ./rules/snail { Snail }
import ./rules/tank { Tank }

with test_tabs

// These repeats were worked out by a separate brute-force search.
test "the catalog lists each grown shell, with the repeat that it really has" {
  tab = open_tab("/")
  tab.click("Catalog")
  expect tab.texts(css("tbody tr")) == [
    "Damson Triangles Repeats every 8 rows, days 4 to 360 90 0",
    "Moss Lace No repeat found 73 0",
    "Coralie Checks Repeats every 2 rows, days 14 to 279 178 0",
    "Barnaby Slanting bars Repeats every 18 rows, days 0 to 360 170 0",
    "Tamsin Triangles No repeat found 30 0",
  ]
}

test "a shell joins its family once it's finished" {
  tab = open_tab("/")
  tab.click("Finish")
  expect text_of(tab, "#family, #verdict") == "Triangles | No repeat found"
  tab.click("Catalog")
  expect text_of(tab, "#found") == "4 of 7 found"
  expect text_of(tab, ".families b")
    == "Triangles 3 | Slanting bars 1 | Checks 1 | Stripes 0 | Lace 1 | Bands 0 | Plain 0"
}

test "a family's sample is the end of one of its shells" {
  tab = open_tab("/")
  tab.click("Catalog")

  // By day 360, Barnaby's bars have gone five times round the lip, and are back where they began.
  expect drawn_row(tab, 43, :indigo, ".families li:nth-child(2) canvas")[..6] == [0, 1, 2, 3, 6, 18]
}

test "a listing leads to its snail, and on to breeding from it" {
  tab = open_tab("/")
  tab.click("Catalog")
  tab.click("Barnaby")
  expect text_of(tab, ".stage h2, #verdict") == "Barnaby | Repeats every 18 rows, days 0 to 360"
  tab.click("Breed from Barnaby")
  expect text_of(tab, "#parent-mother h3") == "Mother: Barnaby, table 170"
}

test "a line that steps every four days is Slanting bars, in the forecast and in the catalog" {
  var saved = Tank().stand_in()
  saved.snails[5] = Snail { ..snail_of_table(166, [10, 12], Diary()), id: 5 }
  tab = open_tab("/")
  tab.store(:unsent, "tank", json.encode(saved))
  expect text_of(tab, "#outlook")
    == "Forecast: it would be Slanting bars, repeating every 72 rows, days 0 to 360."
  for step in ["Finish", "Catalog"] { tab.click(step) }
  expect tab.texts(css("tbody tr"))[0]
    == "Pip Slanting bars Repeats every 72 rows, days 0 to 360 166 0"
}

test "upright columns that wobble aren't Slanting bars" {
  tab = open_tab("/")
  add_routine(tab, "Fast", 2, 36, 360)
  tab.click("Finish")
  expect text_of(tab, "#verdict") == "Repeats every 4 rows, days 154 to 360"
  expect text_of(tab, "#family") != "Slanting bars"
}

test "the catalog sorts by table, and a search keeps that order" {
  tab = open_tab("/")
  for step in ["Catalog", "Table"] { tab.click(step) }
  expect text_of(tab, "tbody .snail") == "Tamsin | Moss | Damson | Barnaby | Coralie"
  tab.type("Search", "triangles")
  wait(1s)
  expect text_of(tab, "tbody .snail") == "Tamsin | Damson"
}
