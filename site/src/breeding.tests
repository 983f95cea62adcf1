// Choosing parents, and the eggs that they lay.
import random
import test_tabs { BrowserTab, css, open_tab, wait }
import ./helpers { drawn_row, grazed, saved_tank, text_of }
import ./rules/looks { Pigment }

with test_tabs

fn choose(tab: BrowserTab, parent: Str, name: Str) {
  tab.click(css("#parent-{parent} [aria-label={name}]"))
}

fn table_of(tab: BrowserTab, egg: Str) -> Int {
  text_of(tab, "{egg} > div > b").replace("Table ", "").to_int() else panic("an egg has a table")
}

fn pigment_of(tab: BrowserTab, egg: Str) -> Pigment {
  Pigment.all.first_where(pigment => tab.has_text(css(egg), pigment.name))
    else panic("an egg has a pigment")
}

test "every entry of every egg is its named parent's, or is a mutation that neither has" {
  tab = open_tab("/")
  tab.click("Breed")
  choose(tab, "father", "Barnaby")
  var seen = Set<Text>()
  for number in 1..=6 {
    egg = ".egg:nth-child({number})"
    (child, tags) = (table_of(tab, egg), tab.texts(css("{egg} .origin")))
    for at, tag in tags {
      [own, mother, father] =
        [child, 30, 170].map(rule => (rule >> (7 - at)) & 1) else panic("three")
      expect (tag == "✦") == (own != mother and own != father)
      expect (tag != "M" or own == mother) and (tag != "F" or own == father)
      seen.add(tag)
    }

    mutations = tags.count(tag => tag == "✦")
    expect tags.size == 8 and tab.has_text(css(egg), "✦ {mutations} mutation") == (mutations > 0)
  }

  expect seen.size == 3 and text_of(tab, ".key span") == "M Tamsin | F Barnaby | ✦ a mutation"
}

test "a hatchling prints what its egg showed, by the table that it showed" {
  tab = open_tab("/")
  tab.click("Breed")
  egg = ".egg:nth-child(2)"
  (rule, pigment) = (table_of(tab, egg), pigment_of(tab, egg))
  shown = [0, 1].map(day => drawn_row(tab, day, pigment, "{egg} canvas"))
  expect not shown[0].is_empty() and shown[1] == grazed(shown[0], rule)

  tab.click("Hatch: egg 2")
  tab.click("Grow")
  wait(300ms)
  tab.click("Pause")
  expect [0, 1].map(day => drawn_row(tab, day, pigment)) == shown
  expect text_of(tab, ".stage h2, .heredity h3") == "Winkle | Inherited table {rule}"
  expect text_of(tab, "#descent") == "Generation 1, from Tamsin and Damson"
}

test "choosing the other parent swaps the pair, and choosing the same one keeps the eggs" {
  tab = open_tab("/")
  tab.click("Breed")
  eggs = text_of(tab, ".egg")
  choose(tab, "mother", "Tamsin")
  expect text_of(tab, ".egg") == eggs
  tab.click("Lay new eggs")
  expect text_of(tab, ".egg") != eggs
  choose(tab, "mother", "Damson")
  expect text_of(tab, ".parent h3") == "Mother: Damson, table 90 | Father: Tamsin, table 30"
}

test "only a grown snail can be a parent, and leaving the tank pauses it" {
  tab = open_tab("/")
  tab.click("Grow")
  tab.click("Breed")
  wait(1s)
  expect tab.count(css(".parent [aria-label=Pip]")) == 0
  tab.click("Tank")
  expect text_of(tab, "#age") == "Day 150 of 360"
  tab.click("Finish")
  tab.click("Breed")
  expect tab.count(css(".parent [aria-label=Pip]")) == 2
}

test "an egg that has hatched can give a twin" {
  tab = open_tab("/")
  for step in ["Breed", "Hatch: egg 1", "Breed", "Hatch a twin: egg 1"] { tab.click(step) }
  expect tab.texts(css(".shelf b"))[..3] == ["Nerita", "Winkle", "Pip"]
}

test "twins come from the very same egg" {
  tab = open_tab("/")
  for step in ["Breed", "Hatch: egg 3", "Breed", "Hatch a twin: egg 3", "Breed", "Hatch: egg 4"] {
    tab.click(step)
  }

  eggs = saved_tank(tab).snails.map(snail => snail.egg)
  expect eggs[6] == eggs[7] and eggs[7] != eggs[8]
}

test "each parent is shown with its own table" {
  tab = open_tab("/")
  tab.click("Breed")
  for (parent, rule) in [("mother", 30), ("father", 90)] {
    for entry in 0..8 {
      label = tab.name_of(css("#parent-{parent} .entry:nth-child({8 - entry})"))
      expect label.ends_with(if (rule >> entry) & 1 == 1 { "gives on" } else { "gives off" })
    }
  }
}

test "a pair's eggs are still there after breeding from their child, and so is its twin" {
  set_time_limit(120s)
  tab = open_tab("/")
  tab.click("Breed")
  expect tab.has_text(css("#keeping"), "A reload, or closing this window, forgets them.")
  first_eggs = text_of(tab, ".egg > div")
  for step in ["Hatch: egg 1", "Finish", "Breed from Winkle", "Lay new eggs"] { tab.click(step) }
  newer_eggs = text_of(tab, ".egg > div")
  choose(tab, "mother", "Tamsin")
  expect text_of(tab, ".egg > div") == first_eggs and first_eggs != newer_eggs
  for step in ["Hatch a twin: egg 1", "Breed"] { tab.click(step) }
  expect saved_tank(tab).snails[7].egg == saved_tank(tab).snails[6].egg
  choose(tab, "mother", "Winkle")
  expect text_of(tab, ".egg > div") == newer_eggs
}

type Move = mother | father | lay | look_away

test "each pair has its own eggs, which only Lay new eggs replaces" {
  set_time_limit(120s)
  tab = open_tab("/")
  tab.click("Breed")
  var rng = random.new(each(0..3)), seen = Map<Text, Text>()
  seen[text_of(tab, ".parent h3")] = text_of(tab, ".egg")
  for _ in 0..40 {
    move = Move.all[rng.below(Move.all.size)]
    match move {
      :mother | :father => choose(tab, move.name, ["Tamsin", "Barnaby", "Damson"][rng.below(3)])
      :lay => tab.click("Lay new eggs")
      :look_away => for step in ["Catalog", "Breed"] { tab.click(step) }
    }

    (pair, eggs) = (text_of(tab, ".parent h3"), text_of(tab, ".egg"))
    if seen.has(pair) and move != :lay {
      expect seen[pair] == eggs
    } else {
      expect seen.all((_, earlier) => earlier != eggs)
    }

    seen[pair] = eggs
  }
}

test "a pair that stands in for a released parent has its own eggs, then and later" {
  set_time_limit(120s)
  tab = open_tab("/")
  for step in ["Breed", "Lay new eggs"] { tab.click(step) }
  eggs = text_of(tab, ".egg > div")
  for step in [
    "Hatch: egg 1", "Finish", "Breed from Winkle", "Tank", "Release", "Let it go", "Breed",
  ] {
    tab.click(step)
  }

  expect text_of(tab, ".egg > div") == eggs
  tab.click("Lay new eggs")
  newer_eggs = text_of(tab, ".egg > div")
  for name in ["Moss", "Tamsin"] { choose(tab, "mother", name) }
  expect text_of(tab, ".egg > div") == newer_eggs and newer_eggs != eggs
}
