import ./samples { Sample }

fn pairs(installed: [Text], restrictions: [(Str, Str)]) -> List<Text> {
  sample = Sample([], restrictions)
  found = read_restrictions(Set.of(installed), Map(), part => sample.entry(part))
  forbidden_pairs(found, Groups(installed)).map(pair => "{pair.first}+{pair.second}")
}

test "a pair is forbidden whichever entry lists it, and in either order" {
  installed: List<Text> = each(["A", "X", "B"], ["B", "X", "A"])
  expect pairs(installed, [each(("A", "B"), ("B", "A"))]) == ["A+B"]
}

test "each pair is named once" {
  restrictions = [("A", "B"), ("B", "A"), ("A", "B"), ("C", "B")]
  expect pairs(["A", "B", "A", "B", "C"], restrictions) == ["A+B", "B+C"]
}

test "one half of a pair is allowed" {
  expect pairs(["A", "A", "C"], [("A", "B"), ("B", "C")]).is_empty()
}

test "a part that's incompatible with itself may be installed once" {
  expect pairs(["A", "B"], [("A", "A")]).is_empty()
  expect pairs(["A", "B", "A"], [("A", "A")]) == ["A+A"]
}

expect pairs([], [("A", "B")]).is_empty()
