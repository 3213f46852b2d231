import ./groups { Groups }
import ./index { Index }
import ./replacements { Replacements }
import ./samples { Sample }

fn shown(parts: [Text], installed: [Text]) -> Text {
  sample = Sample([("A1", "A2"), ("A2", "A3"), ("A3", "A4"), ("B1", "B2")])
  index = Index(parts, Replacements.read(parts, part => sample.entry(part)))
  groups = Groups(installed)
  chain = shortest_chain(Holdings(index, groups), parts) else return "none"
  "{chain.parts.join(">")} at {chain.position}"
}

test "a scope covers its own parts and newer ones, but not older ones" {
  expect shown(["A2"], ["X", "X", "A2"]) == "A2 at 2"
  expect shown(["A2"], ["A1", "A4"]) == "A2>A3>A4 at 1"
  expect shown(["A2"], ["A1", "B2"]) == "none"
}

test "the chain is the shortest to any installed part" {
  expect shown(["A1"], ["A4", "A2", "A3"]) == "A1>A2 at 1"
}

test "the chain is the shortest from any of the scope's parts" {
  expect shown(each(["A1", "B1"], ["B1", "A1"]), ["A4", "B2"]) == "B1>B2 at 1"
  expect shown(each(["A1", "A3"], ["A3", "A1"]), ["A4"]) == "A3>A4 at 0"
}

expect shown(["A1"], []) == "none"
