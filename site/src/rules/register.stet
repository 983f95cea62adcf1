// What has to be true of a tank's snails, and a quick test of that for a tank that's being read.
import ./row { Rule }
import ./snail { Snail }

// The snails are in the order that they hatched, so no two share an id.
pub spec fn are_in_order(snails: [Snail]) -> Bool {
  every later, snail in snails {
    every earlier in 0..later { snails[earlier].id < snail.id }
  }
}

// There's always a pair to cross, since a wild snail can't be released.
pub fn has_wild_pair(snails: [Snail]) -> Bool {
  [first, second, ..] = snails else return false
  first.is_wild() and first.is_grown() and second.is_wild() and second.is_grown()
}

// The tables that a snail records for its parents are those of the snails that it names.
pub spec fn has_true_pedigrees(snails: [Snail]) -> Bool {
  every child in snails {
    child.follows_parents()
      and every other in snails { child.egg.agrees_on(other.id, other.egg.genome.rule) }
  }
}

// Comparing every two snails would make a large tank several times slower to read.
pub fn is_sound(snails: [Snail]) -> Bool {
  claim never panics
  claim result == (are_in_order(snails) and has_wild_pair(snails) and has_true_pedigrees(snails))

  do_ids_rise(snails)
    and has_wild_pair(snails)
    and snails.all(child => has_true_pedigree(child, snails))
}

fn do_ids_rise(snails: [Snail]) -> Bool {
  claim result == are_in_order(snails)

  for at, snail in snails {
    if at > 0 and snail.id <= snails[at - 1].id { return false }
  }

  true
}

fn has_true_pedigree(child: Snail, snails: [Snail]) -> Bool {
  proved require are_in_order(snails)
  claim result
    == (child.follows_parents()
      and every other in snails { child.egg.agrees_on(other.id, other.egg.genome.rule) })

  if not child.follows_parents() { return false }
  parents = child.egg.parents else return true
  may_have(snails, parents.mother, child.egg.genome.mother)
    and may_have(snails, parents.father, child.egg.genome.father)
}

// Whether the snail with this id has this table, or else has been released.
fn may_have(snails: [Snail], id: Size, rule: Rule) -> Bool {
  proved require are_in_order(snails)
  claim result == every snail in snails { snail.id != id or snail.egg.genome.rule == rule }

  found = snails.get(snails.partition_point(snail => snail.id < id)) else return true
  found.id != id or found.rule() == rule
}
