import ./rules/samples { Sample }
import ./tests/helpers { Catalog, UnknownPart, asked, lookup, pump_catalog }

with Catalog = pump_catalog()

// This lookup accepts a part that the catalog doesn't know.
fn check_one(required: [Text], installed: [Text]) -> Report {
  entries = pump_catalog().entries
  assemblies = [Assembly { name: "left", installed }]
  check(required, assemblies, part => entries.get(part) else Entry {})[0]
}

test "a compliant assembly shows the chains that it relies on" {
  report = check_one(["PUMP-1", "SEAL-2"], ["SEAL-2", "BOLT", "PUMP-3"])
  expect report.is_compliant()
  expect report.findings == [
    :met(Chain { parts: ["PUMP-1", "PUMP-2", "PUMP-3"], position: 2 }),
    :met(Chain { parts: ["SEAL-2"], position: 0 }),
  ]
}

test "an older part doesn't meet a requirement for a newer one" {
  report = check_one(["PUMP-2"], ["PUMP-1"])
  expect not report.is_compliant() and report.missing_parts() == ["PUMP-2"]
}

test "a forbidden pair fails an assembly, even if neither part is required" {
  report = check_one(each(["PUMP-1", "SEAL-1"], ["BOLT"], []), ["SEAL-1", "BOLT", "PUMP-3"])
  expect not report.is_compliant() and report.missing_parts().is_empty()
  expect report.forbidden_pairs == [ForbiddenPair { first: "PUMP-3", second: "SEAL-1" }]
}

test "every missing part is named, along with the forbidden pair" {
  report = check_one(["VALVE", "PUMP-1", "SEAL-2"], ["PUMP-3", "SEAL-1"])
  expect report.missing_parts() == ["VALVE", "SEAL-2"] and report.forbidden_pairs.size == 1
}

test "a restriction is about installed parts, and not those that a chain passes through" {
  sample = Sample([("A", "B"), ("B", "C")], [("A", "X"), ("B", "X")])
  assemblies = [Assembly { name: "left", installed: ["C", "X"] }]
  expect check(["A"], assemblies, part => sample.entry(part))[0].is_compliant()
}

test "each assembly is judged by its own parts" {
  assemblies = [
    Assembly { name: "left", installed: ["PUMP-3"] },
    Assembly { name: "right", installed: ["PUMP-2", "SEAL-1"] },
    Assembly { name: "spare", installed: [] },
  ]

  reports = check(["PUMP-2"], assemblies, lookup)
  expect reports.map(report => report.assembly) == ["left", "right", "spare"]
  expect reports.map(report => report.is_compliant()) == [true, true, false]
}

test "a cycle is reported, even if the required part itself is installed" {
  sample = Sample([("A", "B"), ("B", "A")])
  assemblies = [Assembly { name: "left", installed: [each("A", "B")] }]
  expect check(["A"], assemblies, part => sample.entry(part)) fails Cycle { parts: ["A", "B", "A"] }
}

expect check_one([], []).is_compliant()
expect not check_one(["PUMP-1"], [each("pump-1", "PUMP-1 ", "")]).is_compliant()
expect check(["A"], [], _ => Entry {}).is_empty()

test "the lookup's failure is passed on" {
  assemblies = [Assembly { name: "left", installed: ["PUMP-3", "TYPO"] }]
  expect check(["PUMP-1"], assemblies, lookup) fails UnknownPart { part: "TYPO" }
  expect check(["TYPO"], [], lookup) fails UnknownPart { part: "TYPO" }
}

test "a fleet takes no more questions than one assembly" {
  fleet = List.filled(each(1, 50), Assembly { name: "left", installed: ["PUMP-3", "BOLT", "BOLT"] })
  _ = check(["PUMP-1", "PUMP-2", "PUMP-1"], fleet, lookup)
  expect asked() == ["PUMP-1", "PUMP-2", "PUMP-3", "BOLT"]
}

// If A were asked about twice, a verdict could rest on the first answer's replacements and the
// second one's restrictions, and pass an assembly that neither version of the catalog allows.
test "a catalog that changes during a check isn't read as a mix of a part's two entries" {
  for part in ["A", "B"] { Catalog.entries[part] = Entry {} }
  Catalog.entry.answer_next(:found(Entry { replaced_by: ["B"], incompatible_with: ["B"] }))
  assemblies = [Assembly { name: "left", installed: ["A", "B"] }]
  report = check(["A", "A"], assemblies, lookup)[0]
  expect report.forbidden_pairs == [ForbiddenPair { first: "A", second: "B" }]
}
