// Finds where a shell really repeats itself, by comparing its rows cell for cell.
import ./row { Row }

// A few matching rows may be chance, so a repeat has to cover a sixth of a grown shell.
pub const fewest_rows = 60

// The rows from `first` up to but not including `end` come round again every `period` rows.
// Other files can't make a Repeat, so the only way to get one is to find it.
pub type Repeat { pub readonly first: Size, pub readonly end: Size, pub readonly period: Size }

// One period of the rows in which this was found.
pub fn Repeat.motif(self, rows: [Row]) -> List<Row> { rows[@first..@first + @period] }

// The whole motif has to be there at least twice.
pub spec fn repeats(rows: [Row], first: Int, end: Int, period: Int) -> Bool {
  period >= 1
    and 0 <= first
    and end <= rows.size
    and end - first >= 60
    and end - first >= 2 * period
    and every at in first + period..end { rows[at] == rows[at - period] }
}

fn length(repeat: Repeat?) -> Int {
  found = repeat else return 0
  found.end - found.first
}

// Returns the longest stretch that repeats. Of several as long, it takes the shortest period.
pub fn find(rows: [Row]) -> Repeat? {
  claim if result is some(found) { repeats(rows, found.first, found.end, found.period) }

  // No repeat is missed, and none is longer.
  claim every period: Int {
    every first: Int {
      every end: Int {
        if repeats(rows, first, end, period) { end - first <= length(result) }
      }
    }
  }

  var best: Repeat? = none
  for period in 1..=rows.size / 2 {
    candidate = find_with_period(rows, period)
    if length(candidate) > length(best) { best = candidate }
    if length(best) == rows.size { break }
  }

  best
}

fn find_with_period(rows: [Row], period: Size) -> Repeat? {
  require period >= 1
  claim if result is some(found) { repeats(rows, found.first, found.end, found.period) }
  claim every first: Int {
    every end: Int {
      if repeats(rows, first, end, period) { end - first <= length(result) }
    }
  }

  var best: Repeat? = none
  var start = 0
  for at in period..rows.size {
    // The stretch from `start` repeats so far, and couldn't have begun any earlier.
    invariant 0 <= start <= at - period
    invariant every done in start + period..at { rows[done] == rows[done - period] }
    invariant start == 0 or rows[start - 1 + period] != rows[start - 1]

    // No repeat in the rows so far is longer than the best.
    invariant every first: Int {
      every end: Int {
        if end <= at and repeats(rows, first, end, period) { end - first <= length(best) }
      }
    }

    if rows[at] != rows[at - period] { start = at - period + 1 }
    stretch = at + 1 - start
    if stretch >= max(fewest_rows, 2 * period) and stretch > length(best) {
      best = Repeat { first: start, end: at + 1, period }
    }
  }

  best
}
