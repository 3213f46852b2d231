import ./index { Index }
import ./samples { Sample }

fn found(
  required: [Text],
  installed: [Text],
  replacements: [(Str, Str)],
  unsafe: [Text] = [],
) -> List<Text> {
  sample = Sample(replacements)
  index = Index(required, Replacements.read(required, part => sample.entry(part)))
  groups = Groups(installed)
  findings_for(Holdings(index, groups), Groups(required), Groups(unsafe))
    .map(finding => match finding {
      :met(chain) => "{chain.parts.join(">")} at {chain.position}"
      :missing(part) => "no {part}"
    })
}

test "each required part gets its chain, or is missing" {
  replacements = [("A", "A2"), ("A2", "A3"), ("C0", "C")]
  expect found(["A", "B", "C"], ["B", "C0", "A3"], replacements)
    == ["A>A2>A3 at 2", "B at 0", "no C"]
}

test "a part that's required twice has to be installed twice" {
  expect found(["A", "A"], ["A"], [("A", "B")]) == ["A at 0", "no A"]
  expect found(["A", "A"], ["B", "A"], [("A", "B")]) == ["A at 1", "A>B at 0"]
}

test "one replacement doesn't meet two requirements" {
  expect found(["A", "B"], ["C"], [("A", "C"), ("B", "C")]) == ["A>C at 0", "no B"]
}

test "a replacement is kept for the requirement that has no other" {
  replacements = [("A", "C"), ("B", "C"), ("A", "D")]
  expect found(["A", "B"], ["C", "D"], replacements) == ["A>D at 1", "B>C at 0"]
}

test "a part that's installed under its own number isn't the one that's called missing" {
  expect found(["A", "B"], ["B"], [("A", "B")]) == ["no A", "B at 0"]
}

test "an unsafe part meets no requirement, even for its own number" {
  expect found(["A", "B"], ["B", "B"], [("A", "B")], unsafe: ["B"]) == ["no A", "no B"]
}

test "a chain may start at an unsafe number, or pass through one" {
  replacements = [("A", "B"), ("B", "C")]
  expect found(["A"], ["A", "B", "C"], replacements, unsafe: ["A", "B"]) == ["A>B>C at 2"]
}
