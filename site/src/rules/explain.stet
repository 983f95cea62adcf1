// Says in words why a cell of a shell is on or off, and what a day's care did.
import ./genome { Origin }
import ./row { Cell, Entry, Rule, entry_at }
import ./shell { Shell }
import ./snail { Egg, name_of }

pub data Place { day: Size, cell: Cell }

// The table's entry that was used at a place. The first row didn't use any.
pub fn entry_used(shell: Shell, place: Place) -> Entry? {
  if not (1 <= place.day < shell.rows.size) { return none }
  entry_at(shell.rows[place.day - 1], place.cell)
}

pub fn cells_of(entry: Entry) -> [Bool; 3] { [entry >= 4, entry % 4 >= 2, entry % 2 == 1] }

fn state(is_on: Bool) -> Text {
  if is_on { "on" } else { "off" }
}

pub fn source(egg: Egg, origin: Origin) -> Text {
  match origin {
    :mother => egg.parents.map(parents => name_of(parents.mother)) else "a wild mother"
    :father => egg.parents.map(parents => name_of(parents.father)) else "a wild father"
    :mutation => "a mutation"
  }
}

pub fn describe_effect(rule: Rule, entry: Entry) -> Text {
  above = cells_of(entry).map(state).join("-")
  "{above} gives {state(rule.entries[entry])}"
}

pub fn describe_entry(egg: Egg, entry: Entry) -> Text {
  "{describe_effect(egg.genome.rule, entry)}, from {source(egg, egg.genome.origins[entry])}"
}

// It's none if the shell has no such row.
pub fn describe_cell(egg: Egg, shell: Shell, place: Place, is_forecast: Bool = false) -> Text? {
  is_on = (try shell.rows.get(place.day))[place.cell]
  opening = "Day {place.day}, cell {place.cell + 1}"
  entry =
    entry_used(shell, place) else return "{opening} was {state(is_on)} when the snail hatched."

  (when, turned, left, changed) = if is_forecast {
    (", still to come", "would turn", "would leave", "changes")
  } else {
    ("", "turned", "left", "changed")
  }

  text = "{opening}{when}: {describe_entry(egg, entry)}."
  care = shell.diary.care_on(place.day)
  if care == :graze { return text }
  if shell.is_as_grazed(place.day) {
    return "{text} The {care.name} {changed} nothing in this row."
  }

  if is_on == shell.rule.entries[entry] {
    return "{text} The {care.name} {left} it {state(is_on)}."
  }

  "{text} But the {care.name} {turned} it {state(is_on)}."
}

// The words for the mark beside a feast, a fast or a chill.
pub fn describe_care(shell: Shell, day: Int, is_forecast: Bool) -> Text {
  (on, changed) = if is_forecast { ("planned for", "changes") } else { ("on", "changed") }
  text = "{shell.diary.care_on(day).label} {on} day {day}"
  if shell.is_as_grazed(day) { "{text} {changed} nothing" } else { text }
}
