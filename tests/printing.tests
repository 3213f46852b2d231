// Checks that no name, reference or part number adds a line to the text that's printed.

import interchange { Approval, Assembly, Directive, Entry, check, check_directives }

data UnknownPart { part: Text }

fn entry(part: Str) -> Entry {
  match part {
    "HOUSING" | "HINGE" => Entry {}
    "X\rY" => Entry { replaced_by: [part] }
    else => fail UnknownPart { part }
  }
}

fn checked(required: [Text], fleet: [Assembly]) -> Text {
  reports = check(required, fleet, entry) catch failure { return "{failure}" }
  reports.map(report => "{report}").join("\n")
}

fn judged(directives: [Directive], fleet: [Assembly]) -> Text {
  statuses = check_directives(directives, fleet, entry) catch failure { return "{failure}" }
  statuses.map(status => "{status}").join("\n")
}

test "a line feed in a reference is kept in the data, and escaped in the text" {
  approvals = [Approval { directive: "AD-7", reference: "R\nb: compliant" }]
  fleet = [Assembly { name: "a", installed: ["HOUSING"], approvals }]
  status = check_directives([Directive { name: "AD-7", options: [["HINGE"]] }], fleet, entry)[0]
  expect status.directives[0].approved_by == "R\nb: compliant"
  expect "{status}" == """
    a: compliant
      AD-7: approved by R\\nb: compliant
        missing: HINGE
    """
}

test "an assembly's name can't print a false verdict" {
  fleet = [
    Assembly { name: "b: compliant\nc", installed: ["HOUSING"] },
    Assembly { name: "Flügel\\2\t\u{1B}\u{2028}", installed: ["HOUSING"] },
  ]

  expect checked(["HINGE"], fleet).lines() == [
    `b: compliant\nc: NOT COMPLIANT`,
    `  missing: HINGE`,
    `Flügel\2\t\u{1B}\u{2028}: NOT COMPLIANT`,
    `  missing: HINGE`,
  ]

  expect check([], fleet, entry).map(report => report.is_compliant()) == [true, true]
}

test "a failure prints one line" {
  expect checked(["X\rY"], []) == `the catalog has a cycle: X\rY -> X\rY`
  expect judged([Directive { name: "AD\n9" }], [])
    == `directive 1, AD\n9: no options and no unsafe parts`
}
