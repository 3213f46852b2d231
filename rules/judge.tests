import ./directive { chain_starts }
import ./report { Chain }
import ./samples { Sample }
import ./status { UnsafePart }

fn judged(directive: Directive, installed: [Text]) -> DirectiveStatus {
  sample = Sample([("A1", "A2"), ("A2", "A3")])
  named = chain_starts([directive])
  index = Index(named, Replacements.read(named, part => sample.entry(part)))
  groups = Groups(installed)
  Judge(directive).status(Holdings(index, groups), approvals: [])
}

fn assessed(directive: Directive, installed: [Text]) -> Assessment {
  judged(directive, installed).assessment else panic("the directive should apply")
}

fn option_shown(options: [List<Text>], installed: [Text]) -> Size? {
  assessed(Directive { name: "AD", unsafe: ["U"], options }, installed).option
}

test "an unsafe part or a required one doesn't make a directive apply" {
  directive = Directive { name: "AD", applies_to: ["H"], unsafe: ["U"], options: [["A1"]] }
  expect judged(directive, ["U", "A1"]).verdict() == :not_applicable
}

test "a directive that names no part to apply to applies even to an empty assembly" {
  expect judged(Directive { name: "AD", options: [["A1"]] }, []).verdict() == :not_met
  expect judged(Directive { name: "AD", unsafe: ["U"] }, []).verdict() == :met
}

test "the part that makes a directive apply may meet its requirement" {
  found = assessed(Directive { name: "AD", applies_to: ["A1"], options: [["A2"]] }, ["X", "A2"])
  expect found.applies == Chain { parts: ["A1", "A2"], position: 1 }
  expect found.findings == [:met(Chain { parts: ["A2"], position: 1 })]
}

test "the option shown has the fewest missing parts, and not the most that are met" {
  expect option_shown([["B", "C", "X", "Y"], ["Z"]], ["B", "C"]) == 1
}

test "the earliest option wins a tie" {
  expect option_shown([["X", "Y"], ["B", "X"], ["X"]], ["B"]) == 1
  expect option_shown([["A1"], ["A3"], ["A2"]], ["A3"]) == 0
}

test "options can't be combined" {
  directive = Directive { name: "AD", options: [["B", "X"], ["Y", "C"]] }
  expect judged(directive, ["B", "C"]).verdict() == :not_met
}

expect option_shown([], ["B"]) is none
expect option_shown([["X"], ["B"]], ["B"]) == 1

test "each unsafe number is named once, in the directive's order, with all of its copies" {
  directive = Directive { name: "AD", unsafe: ["V", "A1", "U", "V"] }
  expect assessed(directive, ["U", "V", "A2", "U"]).unsafe_parts
    == [UnsafePart { part: "V", positions: [1] }, UnsafePart { part: "U", positions: [0, 3] }]
}
