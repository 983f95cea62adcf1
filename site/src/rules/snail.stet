// A snail is the egg that it came from, and the care that it has had since.
import json { Json }
import random { Rng }
import ./diary { Age, Diary, all_grazing, days_to_grow }
import ./genome { Genome }
import ./looks { Looks }
import ./row { Cell, Rule, lip_cells, row_of }
import ./shell { Shell, printed_rows_stay }

// A hatchling's first row has up to this many cells on. With few, each has room to spread.
const most_speckles = 9

const names: List<Text> = [
  "Tamsin", "Barnaby", "Coralie", "Moss", "Damson", "Pip", "Winkle", "Nerita", "Olive", "Cowrie",
  "Murex", "Tegula", "Dulse", "Skerry", "Marl", "Wrack", "Trivia", "Limpet", "Selkie", "Brine",
  "Pebble", "Samphire", "Neap", "Ebb", "Mitra", "Harpa", "Fathom", "Shingle", "Eddy", "Lagoon",
]

pub data Parents { mother: Size, father: Size }

// A wild snail's parents were never in the tank, though its genome still has their tables.
pub data Egg {
  genome: Genome,
  looks: Looks,
  speckles: List<Cell>,
  parents: Parents? = none,
  generation: Size = 0,
}

pub data Snail is Json { key id: Size, egg: Egg, diary: Diary }

// A name follows from the id, so a parent can still be named after it has been released.
pub fn name_of(id: Size) -> Text {
  name = names[id % names.size]
  if id < names.size { name } else { "{name} {id / names.size + 1}" }
}

pub fn Snail.name(self) -> Text { name_of(@id) }

pub fn Snail.rule(self) -> Rule { @egg.genome.rule }

pub fn Snail.is_wild(self) -> Bool { @egg.parents is none }

pub fn Snail.is_grown(self) -> Bool {
  claim result == (@diary.age == 360)

  @diary.is_full()
}

pub fn Snail.descent(self) -> Text {
  parents = @egg.parents else return "Found in the wild"
  "Generation {@egg.generation}, from {name_of(parents.mother)} and {name_of(parents.father)}"
}

pub fn Snail.shell(self) -> Shell {
  claim result.rule == @egg.genome.rule and identical(result.diary, @diary)
  claim result.rows[0] == row_of(@egg.speckles)

  Shell(row_of(@egg.speckles), @rule(), @diary)
}

// Whether this is the same snail as `earlier`, on the same day or a later one.
pub spec fn Snail.continues(self, earlier: Snail) -> Bool {
  @id == earlier.id and @egg == earlier.egg and @diary.continues(earlier.diary)
}

pub proof fn growing_keeps_rows(young: Snail, older: Snail, day: Size) {
  require older.continues(young) and day <= young.diary.age
  claim older.shell().rows[day] == young.shell().rows[day]

  // Both shells have one first row and one table, and the same care up to this day.
  printed_rows_stay(young.shell(), older.shell(), day)
}

pub fn Snail.without_plan(self) -> Snail {
  claim result.continues(self) and result.diary.age == @diary.age

  var printed = copy self
  _ = printed.diary.plan_routine(all_grazing)
  printed
}

// The snail as it would be on its last day, if it kept to its plan.
pub fn Snail.forecast(self) -> Snail {
  claim result.continues(self) and result.diary.age == 360
  claim every day in 1..=360 { result.diary.care_on(day) == @diary.care_due(day) }

  var grown = copy self
  grown.diary.follow(days_to_grow)
  grown
}

// A snail prints just what was forecast, for as long as the care that's due stays the same.
pub proof fn keeping_plan_prints_forecast(young: Snail, older: Snail, day: Size) {
  require older.egg == young.egg and older.diary.keeps_plan(young.diary) and day <= older.diary.age
  claim older.shell().rows[day] == young.forecast().shell().rows[day]

  printed_rows_stay(young.forecast().shell(), older.shell(), day)
}

// Whether the egg has this table for the snail with this id, wherever it names that as a parent.
pub spec fn Egg.agrees_on(self, id: Size, rule: Rule) -> Bool {
  parents = @parents else return true
  (parents.mother != id or @genome.mother == rule)
    and (parents.father != id or @genome.father == rule)
}

// A snail hatches after both of its parents, so it's never its own ancestor.
pub fn Snail.follows_parents(self) -> Bool {
  parents = @egg.parents else return @egg.generation == 0
  parents.mother < @id and parents.father < @id and @egg.generation <= @id
}

pub fn Egg.is_child_of(self, mother: Snail, father: Snail) -> Bool {
  @parents == (Parents { mother: mother.id, father: father.id })
    and @genome.mother == mother.rule()
    and @genome.father == father.rule()
    and @generation == max(mother.egg.generation, father.egg.generation) + 1
}

// What the egg would print if it did nothing but graze.
pub fn Egg.preview(self, days: Age) -> Shell {
  claim result.rule == @genome.rule and result.rows[0] == row_of(@speckles)
  claim result.diary.age == days and every day in 1..=days { result.diary.care_on(day) == :graze }

  var diary = Diary()
  diary.follow(days)
  Shell(row_of(@speckles), @genome.rule, diary)
}

// A snail prints what its egg showed, for as long as it only grazes.
pub proof fn preview_comes_true(snail: Snail, days: Age, day: Size) {
  require day <= days and day <= snail.diary.age
  require every past in 1..=day { snail.diary.care_on(past) == :graze }
  claim snail.shell().rows[day] == snail.egg.preview(days).rows[day]

  printed_rows_stay(snail.egg.preview(days), snail.shell(), day)
}

pub fn lay_egg(mother: Snail, father: Snail, edit rng: Rng) -> Egg {
  claim result.parents == Parents { mother: mother.id, father: father.id }
  claim result.genome.mother == mother.egg.genome.rule
  claim result.genome.father == father.egg.genome.rule
  claim result.is_child_of(mother, father)

  var speckles = List<Cell>()
  for _ in 0..rng.between(2, most_speckles) { speckles.push(rng.below(lip_cells)) }

  Egg {
    genome: genome.cross(mother.rule(), father.rule(), edit rng),
    looks: looks.mix(mother.egg.looks, father.egg.looks, edit rng),
    speckles,
    parents: Parents { mother: mother.id, father: father.id },
    generation: max(mother.egg.generation, father.egg.generation) + 1,
  }
}
