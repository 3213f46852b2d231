import ./samples { Sample }

test "each named part gets the groups that may stand in for it, once and in order" {
  sample = Sample([("A", "B"), ("A", "C"), ("B", "D"), ("C", "D")])
  named: List<Text> = ["A", "C", "A", "X"]
  index = Index(named, Replacements.read(named, part => sample.entry(part)))
  installed = Groups(["D", "Y", "D", "B", "C"])
  held = Holdings(index, installed)
  expect held.groups_for("A") == [0, 2, 3]
  expect held.groups_for("C") == [0, 3]
  expect held.groups_for("X").is_empty()
}
