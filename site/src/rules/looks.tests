import random

test "a pair that differs in every trait has young with all eight mixtures" {
  mother = Looks { pigment: :ink, ground: :cream, form: :moon }
  father = Looks { pigment: :plum, ground: :rose, form: :cone }
  var rng = random.new(1), seen = Set<Looks>()
  for _ in 0..200 { seen.add(mix(mother, father, edit rng)) }
  expect seen.size == 8
}
