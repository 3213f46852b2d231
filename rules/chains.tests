import ./samples { Sample }

fn stand_ins(start: Str, replacements: [(Str, Str)]) -> StandIns {
  sample = Sample(replacements)
  StandIns.find(Replacements.read([start], part => sample.entry(part)), start)
}

test "a newer part stands in for an older one, but not the reverse" {
  found = stand_ins("B", [("A", "B"), ("B", "C"), ("C", "D")])
  expect found.chain_to("B") == ["B"]
  expect found.chain_to("D") == ["B", "C", "D"]
  expect not found.has("A")
}

test "two parts that replace the same one don't stand in for each other" {
  expect not stand_ins("B", [("A", "B"), ("A", "C")]).has("C")
}

test "two parts that have the same replacement don't stand in for each other" {
  expect not stand_ins("A", [("A", "C"), ("B", "C")]).has("B")
}

test "the chain is a shortest one" {
  found = stand_ins("A", [("A", "B"), ("B", "C"), ("C", "E"), ("A", "D"), ("D", "E")])
  expect found.chain_to("E") == ["A", "D", "E"]
}
