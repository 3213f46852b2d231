test "copies are grouped in order, however they're scattered" {
  groups = Groups(["B", "A", "B", "C", "A", "B"])
  expect groups.members.keys() == ["B", "A", "C"]
  expect groups.members.values() == [[0, 2, 5], [1, 4], [3]]
  expect groups.group_of == [0, 1, 0, 2, 1, 0]
}

expect Groups([]).members.is_empty()
