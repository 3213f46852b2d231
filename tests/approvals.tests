// Checks approvals through the public calls, with a lookup that refuses an unknown part.

import interchange { Approval, Assembly, Directive, Entry, check_directives }
import ./helpers { Catalog, ad_3, ad_7, printed_reports, printed_statuses, pump_catalog, statuses }

with Catalog = pump_catalog()

fn approval(directive: Str, reference: Str) -> Approval { Approval { directive, reference } }

const without_hinge = Assembly {
  name: "a",
  installed: ["HOUSING"],
  approvals: [approval("AD-7", "AMOC-20")],
}

test "an approval counts only for the assembly that carries it" {
  b = Assembly { name: "b", installed: ["HOUSING", "PUMP-3", "VALVE-1"] }
  a = Assembly { ..b, name: "a", approvals: [approval("AD-3", "AMOC-17")] }
  expect printed_statuses([ad_3], [a, b]) == """
    a: compliant
      AD-3: approved by AMOC-17
        applies: HOUSING
        option 1 of 2
        met: PUMP-2 -> PUMP-3
        missing: VALVE-2
    b: NOT COMPLIANT
      AD-3: NOT MET
        applies: HOUSING
        option 1 of 2
        met: PUMP-2 -> PUMP-3
        missing: VALVE-2
    """

  approved = statuses([ad_3], [a, b])[0].directives[0]
  expect approved.verdict() == :approved and approved.approved_by == "AMOC-17"
  expect approved.assessment is some(found) and found.findings.has(:missing("VALVE-2"))
}

test "an approval isn't shown if its directive is met or doesn't apply" {
  approvals = [approval("AD-3", "AMOC-17")]
  fleet = [
    Assembly { name: "a", installed: ["HOUSING", "UNIT-9"], approvals },
    Assembly { name: "door", installed: ["HINGE"], approvals },
  ]

  expect printed_statuses([ad_3], fleet) == """
    a: compliant
      AD-3: met
        applies: HOUSING
        option 2 of 2
        met: UNIT-9
    door: compliant
      AD-3: not applicable
    """

  found = statuses([ad_3], fleet)
  expect found[0].directives[0].verdict() == :met
  expect found.all(status => status.directives[0].approved_by is none)
}

test "an approval for one directive leaves another NOT MET" {
  expect printed_statuses([ad_3, ad_7], [without_hinge]) == """
    a: NOT COMPLIANT
      AD-3: NOT MET
        applies: HOUSING
        option 2 of 2
        missing: UNIT-9
      AD-7: approved by AMOC-20
        missing: HINGE
    """
}

test "names are compared exactly, and the first approval for a directive is shown" {
  other = approval("AD-99", "AMOC-2")
  fleet = [
    Assembly { name: "a", installed: ["HOUSING"], approvals: [approval("ad-7", "AMOC-1"), other] },
    Assembly {
      name: "b",
      installed: ["HOUSING"],
      approvals: [other, approval("AD-7", "AMOC-9"), approval("AD-7", "AMOC-3")],
    },
  ]

  expect printed_statuses([ad_7], fleet) == """
    a: NOT COMPLIANT
      AD-7: NOT MET
        missing: HINGE
    b: compliant
      AD-7: approved by AMOC-9
        missing: HINGE
    """
}

test "an approval covers every directive with its name" {
  directives = [
    ad_7,
    Directive { name: "AD-7", options: [["VALVE-1"]] },
    Directive { name: "AD-7", options: [["UNIT-9"]] },
  ]

  fleet = [Assembly { ..without_hinge, installed: ["VALVE-2"] }]
  expect printed_statuses(directives, fleet) == """
    a: compliant
      AD-7: approved by AMOC-20
        missing: HINGE
      AD-7: met
        met: VALVE-1 -> VALVE-2
      AD-7: approved by AMOC-20
        missing: UNIT-9
    """
}

test "check ignores approvals" {
  expect printed_reports(["HINGE"], [without_hinge]) == "a: NOT COMPLIANT\n  missing: HINGE"
}

test "an approval counts only once the directive's unsafe parts have come off" {
  fleet = [
    Assembly { ..without_hinge, name: "a", installed: ["PUMP-1", "HINGE"] },
    Assembly { ..without_hinge, name: "b", installed: ["PUMP-1"] },
    Assembly { ..without_hinge, name: "c", installed: [] },
  ]

  expect printed_statuses([Directive { ..ad_7, unsafe: ["PUMP-1"] }], fleet) == """
    a: NOT COMPLIANT
      AD-7: NOT MET
        met: HINGE
        unsafe: PUMP-1 (1 installed)
    b: NOT COMPLIANT
      AD-7: NOT MET
        missing: HINGE
        unsafe: PUMP-1 (1 installed)
    c: compliant
      AD-7: approved by AMOC-20
        missing: HINGE
    """
}

test "an approved directive still shows each replacement that it lacks" {
  ad_2 = Directive {
    name: "AD-2",
    unsafe: ["PUMP-1"],
    options: [["PUMP-1", "HINGE", "PUMP-1", "PUMP-1"]],
  }

  fleet = [Assembly { name: "a", installed: ["PUMP-2"], approvals: [approval("AD-2", "AMOC-17")] }]
  expect printed_statuses([ad_2], fleet) == """
    a: compliant
      AD-2: approved by AMOC-17
        met: PUMP-1 -> PUMP-2
        missing: HINGE
        missing: a replacement for PUMP-1
        missing: a replacement for PUMP-1
    """

  found = statuses([ad_2], fleet)[0].directives[0].assessment else panic("AD-2 applies to a")
  expect found.needs_replacement == ["PUMP-1", "PUMP-1"]
}

test "an approval doesn't excuse a forbidden pair" {
  fleet = [Assembly { ..without_hinge, installed: ["A", "B"] }]
  status = check_directives([ad_7], fleet, _ => Entry { incompatible_with: ["B"] })[0]
  expect "{status}" == """
    a: NOT COMPLIANT
      AD-7: approved by AMOC-20
        missing: HINGE
      forbidden pair: A with B
    """
}

fn with_references(name: Str, references: [Str]) -> Assembly {
  approvals = references.map(reference => approval("AD-7", reference))
  Assembly { name, installed: ["HOUSING"], approvals }
}

test "a blank reference is ignored, and doesn't hide a real one" {
  fleet = [
    with_references("a", [""]),
    with_references("b", [" \t\u{A0}"]),
    with_references("c", [" ", "AMOC-17"]),
  ]

  expect printed_statuses([ad_7], fleet) == """
    a: NOT COMPLIANT
      AD-7: NOT MET
        missing: HINGE
    b: NOT COMPLIANT
      AD-7: NOT MET
        missing: HINGE
    c: compliant
      AD-7: approved by AMOC-17
        missing: HINGE
    """

  expect statuses([ad_7], fleet)[..2].all(status => status.directives[0].approved_by is none)
}

test "no-break and zero-width spaces are blank too" {
  blank = each("\u{202F}", "\u{2007}", "\u{200B}", "\u{2060}", "\u{FEFF}", "\r\n\u{3000}\u{200B}")
  expect not statuses([ad_7], [with_references("a", [blank])])[0].is_compliant()
}

test "any other reference is kept as it's given" {
  reference = each(" AMOC-17\u{A0}", "\u{200B}7", "-", "\u{1F}")
  status = statuses([ad_7], [with_references("a", [reference])])[0]
  expect status.is_compliant() and status.directives[0].approved_by == reference
}
