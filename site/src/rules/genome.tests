test "each entry is taken from where it was drawn" {
  child = Genome(Rule.numbered(0b0000_1111), Rule.numbered(0b0011_0011), [
    :mutation, :father, :father, :mutation, :father, :mother, :mutation, :mother,
  ])
  expect child.rule.number() == 0b0101_1010
  expect child.origins[3] == :mother and child.mutation_count() == 2
}

test "parents that differ everywhere each give about half, and nothing mutates" {
  var rng = random.new(1), from_father = 0
  for _ in 0..1000 {
    child = cross(Rule.numbered(0), Rule.numbered(255), edit rng)
    expect child.mutation_count() == 0
    from_father += child.rule.entries.count(is_on => is_on)
  }

  expect 3850 < from_father < 4150
}

test "about one entry in ten mutates where the parents agree" {
  var rng = random.new(1), mutations = 0
  for _ in 0..1000 {
    mutations += cross(Rule.numbered(30), Rule.numbered(30), edit rng).mutation_count()
  }

  expect 720 < mutations < 880
}

test "a saved genome with an unmarked mutation isn't read" {
  saved = json.encode(Genome(Rule.numbered(0), Rule.numbered(0), [:mutation; 8]))
  expect json.try_decode<Genome>(saved) is not none
  expect json.try_decode<Genome>(saved.replace("mutation", "father")) is none
}
