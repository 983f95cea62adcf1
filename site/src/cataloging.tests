import test_tabs { css, open_tab }
import ./helpers { drawn_row, text_of }

with test_tabs

// These repeats were worked out by a separate brute-force search.
test "the catalog lists each grown shell, with the repeat that it really has" {
  tab = open_tab("/")
  tab.click("Catalog")
  expect tab.texts(css("tbody tr")) == [
    "Damson Triangles Repeats every 8 rows, days 4 to 360 90 0",
    "Moss Lace No repeat found 73 0",
    "Coralie Checks Repeats every 2 rows, days 14 to 279 178 0",
    "Barnaby Slanting bars Repeats every 18 rows, days 0 to 360 170 0",
    "Tamsin Triangles No repeat found 30 0",
  ]
}

test "a shell joins its family once it's finished" {
  tab = open_tab("/")
  tab.click("Finish")
  expect text_of(tab, "#family, #verdict") == "Triangles | No repeat found"
  tab.click("Catalog")
  expect text_of(tab, "#found") == "4 of 7 found"
  expect text_of(tab, ".families b")
    == "Triangles 3 | Slanting bars 1 | Checks 1 | Stripes 0 | Lace 1 | Bands 0 | Plain 0"
}

test "a family's sample is the end of one of its shells" {
  tab = open_tab("/")
  tab.click("Catalog")

  // By day 360, Barnaby's bars have gone five times round the lip, and are back where they began.
  expect drawn_row(tab, 43, :indigo, ".families li:nth-child(2) canvas")[..6] == [0, 1, 2, 3, 6, 18]
}

test "a listing leads to its snail, and on to breeding from it" {
  tab = open_tab("/")
  tab.click("Catalog")
  tab.click("Barnaby")
  expect text_of(tab, ".stage h2, #verdict") == "Barnaby | Repeats every 18 rows, days 0 to 360"
  tab.click("Breed from Barnaby")
  expect text_of(tab, "#parent-mother h3") == "Mother: Barnaby, table 170"
}
