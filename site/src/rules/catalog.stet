// What the catalog says about a finished shell.
import fields
import ./family { Family, classify }
import ./repeat { repeats }
import ./row { Row }
import ./snail { Snail }

const no_repeat = "No repeat found"

pub data Listing {
  id: Size,
  name: Text,
  family: Family,
  period: Int?,
  verdict: Text,
  rule: Int,
  generation: Int,
}

pub Listing is fields.Fields

pub fn listing_of(snail: Snail) -> Listing {
  rows = snail.shell().rows
  (period, verdict) = judge(rows)
  Listing {
    id: snail.id,
    name: snail.name(),
    family: classify(rows),
    period,
    verdict,
    rule: snail.rule().number(),
    generation: snail.egg.generation,
  }
}

// Returns the period, if the rows repeat, and the words for that.
fn judge(rows: [Row]) -> (Int?, Text) {
  // A pattern is named as repeating only if it really does.
  claim result.0 is not none or result.1 == "No repeat found"
  claim if result.0 is some(period) {
    any first: Int {
      any end: Int { repeats(rows, first, end, period) }
    }
  }

  // Nor is a repeat ever denied.
  claim result.0 is not none or every period: Int {
    every first: Int {
      every end: Int { not repeats(rows, first, end, period) }
    }
  }

  found = repeat.find(rows) else return (none, no_repeat)
  motif = if found.period == 1 { "row" } else { "{found.period} rows" }
  (found.period, "Repeats every {motif}, days {found.first} to {found.end - 1}")
}
