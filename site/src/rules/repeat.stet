// Finds where a shell really repeats itself, by comparing its rows cell for cell.
import ./row { Row }

// A few matching rows may be chance, so a repeat has to cover a sixth of a grown shell.
pub const fewest_rows = 60

// The rows from `first` up to but not including `end` come round again every `period` rows.
// Other files can't make a Repeat, so the only way to get one is to find it.
pub type Repeat { pub readonly first: Size, pub readonly end: Size, pub readonly period: Size }

// The whole motif has to be there at least twice.
pub spec fn repeats(rows: [Row], first: Int, end: Int, period: Int) -> Bool {
  period >= 1
    and 0 <= first
    and end <= rows.size
    and end - first >= 60
    and end - first >= 2 * period
    and every at in first + period..end { rows[at] == rows[at - period] }
}

pub spec fn never_repeats(rows: [Row]) -> Bool {
  every period: Int {
    every first: Int {
      every end: Int { not repeats(rows, first, end, period) }
    }
  }
}

// The best repeat is the longest. Of several as long, it has the shortest period, and of those it
// comes first.
pub spec fn is_best(rows: [Row], first: Int, end: Int, period: Int) -> Bool {
  repeats(rows, first, end, period) and every other_period: Int {
    every other_first: Int {
      every other_end: Int {
        if repeats(rows, other_first, other_end, other_period)
            and other_end - other_first >= end - first {
          other_end - other_first == end - first
            and (period < other_period or (period == other_period and first <= other_first))
        }
      }
    }
  }
}

fn length(repeat: Repeat?) -> Int {
  found = repeat else return 0
  found.end - found.first
}

pub fn find(rows: [Row]) -> Repeat? {
  claim if result is some(found) {
    is_best(rows, found.first, found.end, found.period)
  } else {
    never_repeats(rows)
  }

  var best: Repeat? = none
  for period in 1..=rows.size / 2 {
    // No repeat with a period that's been tried beats the best.
    invariant if best is some(found) {
      found.period < period and repeats(rows, found.first, found.end, found.period)
    }

    invariant every tried in 1..period {
      every first: Int {
        every end: Int {
          if repeats(rows, first, end, tried) { is_as_good(best, first, end, tried) }
        }
      }
    }

    candidate = find_with_period(rows, period)
    if length(candidate) > length(best) { best = candidate }
    if length(best) == rows.size { break }
  }

  best
}

// Whether `best` is as good as another stretch, in the order that is_best uses.
spec fn is_as_good(best: Repeat?, first: Int, end: Int, period: Int) -> Bool {
  found = best else return false
  if found.end - found.first != end - first { return found.end - found.first > end - first }
  if found.period != period { return found.period < period }
  found.first <= first
}

fn find_with_period(rows: [Row], period: Size) -> Repeat? {
  require period >= 1
  claim if result is some(found) {
    found.period == period and repeats(rows, found.first, found.end, period)
  }

  claim every first: Int {
    every end: Int {
      if repeats(rows, first, end, period) { is_as_good(result, first, end, period) }
    }
  }

  var best: Repeat? = none
  var start = 0
  for at in period..rows.size {
    invariant if best is some(found) { found.first <= start }

    // The stretch from `start` repeats so far, and couldn't have begun any earlier.
    invariant every done in start + period..at { rows[done] == rows[done - period] }
    invariant start == 0 or rows[start - 1 + period] != rows[start - 1]

    // No repeat in the rows so far beats the best.
    invariant every first: Int {
      every end: Int {
        if end <= at and repeats(rows, first, end, period) { is_as_good(best, first, end, period) }
      }
    }

    if rows[at] != rows[at - period] { start = at - period + 1 }
    stretch = at + 1 - start
    if stretch >= max(fewest_rows, 2 * period) and stretch > length(best) {
      best = Repeat { first: start, end: at + 1, period }
    }
  }

  best
}

// One period of the best repeat, which gives all of that repeat's rows when it's tiled.
pub fn motif_of(rows: [Row]) -> List<Row>? {
  claim if find(rows) is some(found) {
    result is some(motif)
      and motif.size == found.period
      and every at in 0..found.end - found.first {
        motif[at % motif.size] == rows[found.first + at]
      }
  } else {
    result is none
  }

  found = try find(rows)
  prove every at in 0..found.end - found.first {
    rows[found.first + at % found.period] == rows[found.first + at]
  } by {
    comes_round(rows, found, at)
  }

  rows[found.first..found.first + found.period]
}

proof fn comes_round(rows: [Row], found: Repeat, at: Size) {
  require repeats(rows, found.first, found.end, found.period) and at < found.end - found.first
  claim rows[found.first + at % found.period] == rows[found.first + at]

  if at >= found.period { comes_round(rows, found, at - found.period) }
}
