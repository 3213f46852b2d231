// Checks whole directives through the public call, with a lookup that refuses an unknown part.

import interchange { Assembly, Cycle, Directive, Entry, InvalidDirective, UnsafePart }
import ./helpers {
  Catalog, UnknownPart, ad_3, ad_7, asked, printed_reports, printed_statuses, pump_catalog,
  statuses,
}

with Catalog = pump_catalog()

const ad_1 = Directive {
  name: "AD-1",
  applies_to: ["PUMP-1"],
  unsafe: ["PUMP-1"],
  options: [["PUMP-2"]],
}

const door = Assembly { name: "door", installed: ["HINGE"] }

test "a directive covers a part and its replacements, and every unsafe copy must come off" {
  fleet = [
    Assembly { name: "old", installed: ["PUMP-1"] },
    Assembly { name: "half", installed: ["PUMP-1", "PUMP-2", "PUMP-1"] },
    Assembly { name: "done", installed: ["PUMP-3"] },
    Assembly { name: "door", installed: ["HINGE"] },
  ]

  expect printed_statuses([ad_1], fleet) == """
    old: NOT COMPLIANT
      AD-1: NOT MET
        applies: PUMP-1
        missing: PUMP-2
        unsafe: PUMP-1 (1 installed)
    half: NOT COMPLIANT
      AD-1: NOT MET
        applies: PUMP-1
        met: PUMP-2
        unsafe: PUMP-1 (2 installed)
    done: compliant
      AD-1: met
        applies: PUMP-1 -> PUMP-2 -> PUMP-3
        met: PUMP-2 -> PUMP-3
    door: compliant
      AD-1: not applicable
    """

  half = statuses([ad_1], fleet)[1].directives[0].assessment else panic("AD-1 applies to half")
  expect half.unsafe_parts == [UnsafePart { part: "PUMP-1", positions: [0, 2] }]
  expect half.findings is [:met(chain)] and chain.position == 1
}

test "an unsafe part meets no requirement, but a chain may pass through its number" {
  ad_2 = Directive { name: "AD-2", unsafe: ["PUMP-2"], options: [["PUMP-1"]] }
  fleet = [
    Assembly { name: "a", installed: ["PUMP-1"] },
    Assembly { name: "b", installed: ["PUMP-2"] },
    Assembly { name: "c", installed: ["PUMP-3"] },
    Assembly { name: "d", installed: ["PUMP-2", "PUMP-3"] },
  ]

  expect printed_statuses([ad_2], fleet) == """
    a: compliant
      AD-2: met
        met: PUMP-1
    b: NOT COMPLIANT
      AD-2: NOT MET
        missing: PUMP-1
        unsafe: PUMP-2 (1 installed)
    c: compliant
      AD-2: met
        met: PUMP-1 -> PUMP-2 -> PUMP-3
    d: NOT COMPLIANT
      AD-2: NOT MET
        met: PUMP-1 -> PUMP-2 -> PUMP-3
        unsafe: PUMP-2 (1 installed)
    """
}

test "any one option will do, and the earliest with the fewest missing parts is shown" {
  fleet = [
    Assembly { name: "a", installed: ["HOUSING", "UNIT-9"] },
    Assembly { name: "b", installed: ["HOUSING", "PUMP-3", "VALVE-2", "UNIT-9"] },
    Assembly { name: "c", installed: ["HOUSING", "PUMP-2", "VALVE-1"] },
    Assembly { name: "d", installed: ["HOUSING"] },
  ]

  expect printed_statuses([ad_3], fleet) == """
    a: compliant
      AD-3: met
        applies: HOUSING
        option 2 of 2
        met: UNIT-9
    b: compliant
      AD-3: met
        applies: HOUSING
        option 1 of 2
        met: PUMP-2 -> PUMP-3
        met: VALVE-2
    c: NOT COMPLIANT
      AD-3: NOT MET
        applies: HOUSING
        option 1 of 2
        met: PUMP-2
        missing: VALVE-2
    d: NOT COMPLIANT
      AD-3: NOT MET
        applies: HOUSING
        option 2 of 2
        missing: UNIT-9
    """
}

test "each directive is judged alone, and they share the lookup's answers" {
  ad_4 = Directive {
    name: "AD-4",
    applies_to: ["HOUSING"],
    unsafe: ["PUMP-2"],
    options: [["PUMP-2"]],
  }

  fleet = [
    Assembly { name: "a", installed: ["HOUSING", "PUMP-3"] },
    Assembly { name: "b", installed: ["HOUSING", "PUMP-2"] },
    Assembly { name: "c", installed: ["PUMP-2"] },
  ]

  expect printed_statuses([ad_1, ad_4], fleet) == """
    a: compliant
      AD-1: met
        applies: PUMP-1 -> PUMP-2 -> PUMP-3
        met: PUMP-2 -> PUMP-3
      AD-4: met
        applies: HOUSING
        met: PUMP-2 -> PUMP-3
    b: NOT COMPLIANT
      AD-1: met
        applies: PUMP-1 -> PUMP-2
        met: PUMP-2
      AD-4: NOT MET
        applies: HOUSING
        missing: a replacement for PUMP-2
        unsafe: PUMP-2 (1 installed)
    c: compliant
      AD-1: met
        applies: PUMP-1 -> PUMP-2
        met: PUMP-2
      AD-4: not applicable
    """

  expect asked().sorted() == ["HOUSING", "PUMP-1", "PUMP-2", "PUMP-3"]
}

test "with no options the unsafe parts just come off, and a forbidden pair fails regardless" {
  ad_5 = Directive {
    name: "AD-5",
    applies_to: ["HOUSING"],
    unsafe: ["VALVE-1", "HINGE", "VALVE-1"],
  }

  fleet = [
    Assembly { name: "a", installed: ["HOUSING", "VALVE-2"] },
    Assembly { name: "b", installed: ["HINGE", "HOUSING", "VALVE-1"] },
    Assembly { name: "c", installed: ["SEAL-1", "PUMP-3"] },
  ]

  expect printed_statuses([ad_5], fleet) == """
    a: compliant
      AD-5: met
        applies: HOUSING
    b: NOT COMPLIANT
      AD-5: NOT MET
        applies: HOUSING
        unsafe: VALVE-1 (1 installed)
        unsafe: HINGE (1 installed)
    c: NOT COMPLIANT
      AD-5: not applicable
      forbidden pair: PUMP-3 with SEAL-1
    """

  expect printed_statuses([], fleet[2..])
    == "c: NOT COMPLIANT\n  forbidden pair: PUMP-3 with SEAL-1"
}

test "with the old part off and no new one on, only a directive for the housing still applies" {
  ad_2 = Directive { ..ad_1, name: "AD-2", applies_to: ["HOUSING"] }
  expect printed_statuses([ad_1, ad_2], [Assembly { name: "a", installed: ["HOUSING"] }]) == """
    a: NOT COMPLIANT
      AD-1: not applicable
      AD-2: NOT MET
        applies: HOUSING
        missing: PUMP-2
    """
}

test "one new part meets a requirement, however many old ones are installed" {
  fleet = [Assembly { name: "a", installed: ["PUMP-1", "PUMP-1", "PUMP-2"] }]
  expect printed_statuses([Directive { ..ad_1, unsafe: [] }], fleet) == """
    a: compliant
      AD-1: met
        applies: PUMP-1
        met: PUMP-2
    """
}

test "a part is called missing even if fitting it would make a forbidden pair" {
  Catalog.entries["VALVE-2"] = Entry { incompatible_with: ["HOUSING"] }
  directive = Directive { name: "AD-3", options: [["VALVE-2"], ["UNIT-9"]] }
  fleet = [
    Assembly { name: "a", installed: ["HOUSING"] },
    Assembly { name: "b", installed: ["HOUSING", "VALVE-2"] },
    Assembly { name: "c", installed: ["HOUSING", "UNIT-9"] },
  ]

  expect printed_statuses([directive], fleet) == """
    a: NOT COMPLIANT
      AD-3: NOT MET
        option 1 of 2
        missing: VALVE-2
    b: NOT COMPLIANT
      AD-3: met
        option 1 of 2
        met: VALVE-2
      forbidden pair: HOUSING with VALVE-2
    c: compliant
      AD-3: met
        option 2 of 2
        met: UNIT-9
    """
}

test "a mistyped number fails the call, in whichever list it is" {
  ad_6 = Directive { name: "AD-6", applies_to: ["HOUSING"], unsafe: ["PUMP-1"] }
  mistyped = each(
    Directive { ..ad_6, unsafe: ["pump-1"] },
    Directive { ..ad_6, applies_to: ["HOUSING", "pump-1"] },
    Directive { ..ad_6, options: [["HINGE"], ["pump-1"]] },
  )

  expect statuses([mistyped], each([door], [])) fails UnknownPart { part: "pump-1" }
}

test "a cycle fails the call, even if its directive applies to nothing" {
  directive = each(
    Directive { name: "AD-7", applies_to: ["X"], options: [["UNIT-9"]] },
    Directive { name: "AD-7", applies_to: ["HOUSING"], options: [["UNIT-9"], ["X"]] },
  )

  expect statuses([directive], [door]) fails Cycle { parts: ["X", "Y", "X"] }
}

test "a cycle among installed parts is neither followed nor reported, by either call" {
  fleet = [Assembly { name: "a", installed: ["HINGE", "X"] }]
  expect printed_statuses([ad_7], fleet) == "a: compliant\n  AD-7: met\n    met: HINGE"
  expect asked() == ["HINGE", "X"]
  expect printed_reports(["HINGE"], fleet) == "a: compliant\n  met: HINGE"
  expect asked()[2..] == ["HINGE", "X"]
}

test "an unsafe part's replacements aren't followed" {
  expect printed_statuses([Directive { name: "AD-7", unsafe: ["X"] }], [door])
    == "door: compliant\n  AD-7: met"
  expect asked().sorted() == ["HINGE", "X"]
}

test "an empty option doesn't meet a directive" {
  fleet = [Assembly { name: "a", installed: ["PUMP-1"] }]
  expect printed_statuses([Directive { name: "AD-8", options: [["PUMP-2"], []] }], fleet)
    == "directive 1, AD-8: option 2 is empty"
}

test "the earliest empty option is refused, before the lookup is asked anything" {
  ad_8 = Directive {
    name: "AD-8",
    applies_to: ["pump-1"],
    unsafe: ["PUMP-1"],
    options: [["PUMP-2"], [], []],
  }

  directives = [ad_7, ad_8, Directive { name: "AD-9" }]
  expect printed_statuses(directives, each([door], [])) == "directive 2, AD-8: option 2 is empty"
  expect statuses(directives, [door]) fails InvalidDirective {
    name: "AD-8",
    position: 1,
    empty_option: 1,
  }

  expect asked().is_empty()
}

const ad_9 = Directive { name: "AD-9", applies_to: ["PUMP-1"] }

test "a directive that asks for nothing is refused, even with no assemblies" {
  a = Assembly { name: "a", installed: ["PUMP-1"] }
  expect printed_statuses([ad_9], each([a], []))
    == "directive 1, AD-9: no options and no unsafe parts"
  expect statuses([ad_9], [a]) fails InvalidDirective {
    name: "AD-9",
    position: 0,
    empty_option: none,
  }

  expect asked().is_empty()
}

test "the earliest refused directive is named, whichever its fault" {
  expect printed_statuses([ad_7, ad_9, Directive { name: "AD-8", options: [[]] }], [door])
    == "directive 2, AD-9: no options and no unsafe parts"
  expect printed_statuses([Directive { name: "AD-8", options: [[]] }, ad_9], [door])
    == "directive 1, AD-8: option 1 is empty"
}

test "a refusal comes before an earlier directive's cycle" {
  directives = [Directive { name: "AD-5", options: [["X"]] }, Directive { name: "AD-6" }]
  expect printed_statuses(directives, [door]) == "directive 2, AD-6: no options and no unsafe parts"
  expect asked().is_empty()
}

test "a blank part number isn't an empty option, and goes to the lookup" {
  directive = Directive { name: "AD-4", options: [[""]] }
  expect statuses([directive], [door]) fails UnknownPart { part: "" }
}

test "an unsafe part is enough to ask for" {
  fleet = [Assembly { name: "a", installed: ["PUMP-2"] }]
  expect printed_statuses([Directive { ..ad_9, unsafe: ["PUMP-1"] }], fleet)
    == "a: compliant\n  AD-9: met\n    applies: PUMP-1 -> PUMP-2"
}

test "only a replacement will do for a number that the same directive calls unsafe" {
  ad_2 = Directive { name: "AD-2", unsafe: ["PUMP-1"], options: [["PUMP-1", "HINGE"]] }
  directives = [ad_2, Directive { name: "AD-3", options: [["PUMP-1"]] }]
  fleet = [
    Assembly { name: "a", installed: ["PUMP-1"] },
    Assembly { name: "b", installed: ["HINGE"] },
    Assembly { name: "c", installed: ["PUMP-3", "HINGE"] },
  ]

  expect printed_statuses(directives, fleet) == """
    a: NOT COMPLIANT
      AD-2: NOT MET
        missing: a replacement for PUMP-1
        missing: HINGE
        unsafe: PUMP-1 (1 installed)
      AD-3: met
        met: PUMP-1
    b: NOT COMPLIANT
      AD-2: NOT MET
        missing: a replacement for PUMP-1
        met: HINGE
      AD-3: NOT MET
        missing: PUMP-1
    c: compliant
      AD-2: met
        met: PUMP-1 -> PUMP-2 -> PUMP-3
        met: HINGE
      AD-3: met
        met: PUMP-1 -> PUMP-2 -> PUMP-3
    """

  a = statuses(directives, fleet)[0].directives[0].assessment else panic("AD-2 applies to a")
  expect a.findings == [:missing("PUMP-1"), :missing("HINGE")]
  expect a.needs_replacement == ["PUMP-1"]
}

test "an unsafe number needs a replacement even if the catalog has none yet" {
  expect printed_statuses(
    [Directive { name: "AD-2", unsafe: ["UNIT-9"], options: [["UNIT-9"]] }],
    [door],
  ) == "door: NOT COMPLIANT\n  AD-2: NOT MET\n    missing: a replacement for UNIT-9"
}
