import ./samples { Sample }

fn read(starts: [Text], replacements: [(Str, Str)]) -> Replacements {
  sample = Sample(replacements)
  Replacements.read(starts, part => sample.entry(part))
}

test "only the starts and their replacements are read" {
  found = read(["B"], [("A", "B"), ("B", "C"), ("C", "D"), ("X", "D")])
  expect found.entries.keys().sorted() == ["B", "C", "D"]
}

test "two routes to one part aren't a cycle" {
  found = read(["A"], [("A", "B"), ("A", "C"), ("B", "D"), ("C", "D")])
  expect found.entries.size == 4
}

test "a cycle is reported without the parts that lead to it" {
  replacements = [("A", "B"), ("B", "X"), ("B", "C"), ("C", "D"), ("D", "B")]
  expect read(["A"], replacements) fails Cycle { parts: ["B", "C", "D", "B"] }
}

expect read(["A"], [("A", "A")]) fails Cycle { parts: ["A", "A"] }
expect read(["A"], [("A", "B"), ("B", "A")]) fails Cycle { parts: ["A", "B", "A"] }
expect read(["C"], [("A", "B"), ("B", "A"), ("B", "C")]).entries.keys() == ["C"]
expect "{Cycle { parts: ["A", "B", "A"] }}" == "the catalog has a cycle: A -> B -> A"
