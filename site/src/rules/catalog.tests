import ./diary { Routine, all_grazing }
import ./helpers { diary_after, each_multiple, snail_of_table }
import ./row { Cell }

// Table 204 copies each row, so only care changes it.
fn verdict_on_stripes(routine: Routine) -> Text {
  listing_of(snail_of_table(204, [36], diary_after(routine, 360))).verdict
}

test "a repeat ends on the day before it's disturbed, and can begin on that day" {
  expect verdict_on_stripes(all_grazing) == "Repeats every row, days 0 to 360"
  expect verdict_on_stripes(each_multiple(:chill, 360)) == "Repeats every row, days 0 to 359"
  expect verdict_on_stripes(each_multiple(:feast, 90)) == "Repeats every row, days 90 to 360"
}

test "a routine can make a repeat of its own, since each chill undoes the last" {
  expect verdict_on_stripes(each_multiple(:chill, 90)) == "Repeats every 180 rows, days 0 to 360"
  expect verdict_on_stripes(each_multiple(:chill, 91)) == "Repeats every row, days 0 to 90"
}

fn grazer(table_number: u8, speckles: List<Cell>) -> (Family, Text) {
  listing = listing_of(snail_of_table(table_number, speckles, diary_after(all_grazing, 360)))
  (listing.family, listing.verdict)
}

test "stripes with a few restless cells are Stripes, and their repeat is still exact" {
  expect grazer(94, [24, 47]) == (:stripes, "Repeats every 6 rows, days 24 to 360")
  expect grazer(94, [5, 38, 54, 57, 63]) == (:stripes, "Repeats every 2 rows, days 18 to 360")
}

test "bands with two narrow seams are Bands" {
  expect grazer(123, [48, 58]) == (:bands, "Repeats every 2 rows, days 1 to 360")
}

test "checks, thin bars on a bare lip and lace aren't taken for stripes or bands" {
  expect grazer(50, [5, 14, 40, 54]).0 == :checks
  expect grazer(2, [10, 40]).0 == :bars
  expect grazer(75, [27, 53]).0 == :lace
}

test "shells that take four or eight days over each step are Slanting bars" {
  expect grazer(each(166, 180), [10, 12]) == (:bars, "Repeats every 72 rows, days 0 to 360")
  expect grazer(107, [11, 67]) == (:bars, "Repeats every 72 rows, days 7 to 360")
  expect grazer(107, [19, 28, 32, 66]) == (:bars, "Repeats every 72 rows, days 27 to 360")
}
