// What the catalog says about a finished shell.
import fields
import ./family { Family, classify }
import ./repeat { Repeat, is_best, never_repeats }
import ./row { Row }
import ./snail { Snail }

const no_repeat = "No repeat found"

pub data Listing {
  id: Size,
  name: Text,
  family: Family,
  period: Int?,
  verdict: Text,
  rule: Int,
  generation: Int,
}

pub Listing is fields.Fields

// A pattern is named as repeating only if it really does, with that period and on just the days
// that are shown. Nor is a repeat ever denied.
spec fn is_true_of(rows: [Row], period: Int?, verdict: Str) -> Bool {
  size = period else return verdict == "No repeat found" and never_repeats(rows)
  any first: Size {
    any last: Size {
      is_best(rows, first, last + 1, size)
        and if size == 1 {
          verdict == "Repeats every row, days {first} to {last}"
        } else {
          verdict == "Repeats every {size} rows, days {first} to {last}"
        }
    }
  }
}

pub fn listing_of(snail: Snail) -> Listing {
  claim is_true_of(snail.shell().rows, result.period, result.verdict)
  claim result.id == snail.id and result.name == snail.name()
  claim result.rule == snail.egg.genome.rule.number() and result.generation == snail.egg.generation

  rows = snail.shell().rows
  (period, verdict) = judge(rows)
  Listing {
    id: snail.id,
    name: snail.name(),
    family: classify(rows),
    period,
    verdict,
    rule: snail.rule().number(),
    generation: snail.egg.generation,
  }
}

// Returns the period, if the rows repeat, and the words for that.
fn judge(rows: [Row]) -> (Int?, Text) {
  claim is_true_of(rows, result.0, result.1)

  found = repeat.find(rows) else return (none, no_repeat)
  (found.period, "Repeats {describe(found)}")
}

// What the catalog would say of a shell that has yet to be finished.
pub fn forecast_for(rows: [Row]) -> Text {
  claim if repeat.find(rows) is some(found) {
    spec motif = if found.period == 1 { "row" } else { "{found.period} rows" }
    result
      == "Forecast: it would be {classify(rows).label}, repeating every {motif}, days {found.first} to {found.end - 1}."
  } else {
    result == "Forecast: it would be {classify(rows).label}, with no repeat."
  }

  opening = "Forecast: it would be {classify(rows).label}"
  found = repeat.find(rows) else return "{opening}, with no repeat."
  "{opening}, repeating {describe(found)}."
}

fn describe(found: Repeat) -> Text {
  motif = if found.period == 1 { "row" } else { "{found.period} rows" }
  "every {motif}, days {found.first} to {found.end - 1}"
}
