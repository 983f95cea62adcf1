// How a table is inherited.
import json { Json }
import random { Rng }
import ./row { Rule, entry_count }

// An entry on which the parents agree mutates one time in this many.
const mutation_odds = 10

pub type Origin = mother | father | mutation

// A table, with the parents' tables and where each of its entries came from.
pub type Genome {
  pub readonly rule: Rule,
  pub readonly mother: Rule,
  pub readonly father: Rule,
  pub readonly origins: [Origin; entry_count],
}
  // Every entry is the one that its parent has, or is marked as a mutation, which neither has.
  claim every at in 0..entry_count {
    match @origins[at] {
      :mother => @rule.entries[at] == @mother.entries[at]
      :father => @rule.entries[at] == @father.entries[at]
      :mutation =>
        @rule.entries[at] != @mother.entries[at] and @rule.entries[at] != @father.entries[at]
    }
  }

pub Genome is Json

// Takes each entry from where `draws` says. Where the parents differ there's no third value to
// mutate to, so a mutation that's drawn there gives the mother's entry.
pub fn Genome.new(mother: Rule, father: Rule, draws: [Origin; entry_count]) -> Genome {
  claim result.mother == mother and result.father == father

  // No table changes in secret: an entry that neither parent has is always marked.
  claim every at, entry in result.rule.entries {
    entry == mother.entries[at] or entry == father.entries[at] or result.origins[at] == :mutation
  }

  var entries = mother.entries, origins = draws
  for at in 0..entry_count {
    match draws[at] {
      :father => entries[at] = father.entries[at]
      :mutation if mother.entries[at] == father.entries[at] => entries[at] = not mother.entries[at]
      :mother | :mutation => origins[at] = :mother
    }
  }

  Genome { rule: Rule { entries }, mother, father, origins }
}

pub fn cross(mother: Rule, father: Rule, edit rng: Rng) -> Genome {
  claim result.mother == mother and result.father == father

  var draws = [Origin.mother; entry_count]
  for at in 0..entry_count {
    if mother.entries[at] == father.entries[at] and rng.below(mutation_odds) == 0 {
      draws[at] = :mutation
    } else if rng.below(2) == 0 {
      draws[at] = :father
    }
  }

  Genome(mother, father, draws)
}

pub fn Genome.mutation_count(self) -> Int { @origins.count(origin => origin == :mutation) }
