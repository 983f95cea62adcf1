test "no two snails share a name, since that's how a pedigree tells them apart" {
  expect Set.of(List.filled_by(1000, id => name_of(id))).size == 1000
}
