fn nothing_found() -> Assessment {
  Assessment { applies: none, option: none, option_count: 0, findings: [], unsafe_parts: [] }
}

fn status_of(assessments: [Assessment?], forbidden_pairs: [ForbiddenPair] = []) -> Status {
  directives = List.filled_by(assessments.size, i => DirectiveStatus {
    name: "AD-{i + 1}",
    assessment: assessments[i],
  })

  Status { assembly: "left", directives, forbidden_pairs }
}

test "a status prints its verdict, each directive with its reasons, and its forbidden pairs" {
  found = Assessment {
    applies: Chain { parts: ["A", "B"], position: 0 },
    option: 1,
    option_count: 3,
    findings: [:missing("C"), :met(Chain { parts: ["B"], position: 0 })],
    unsafe_parts: [UnsafePart { part: "U", positions: [1, 3] }],
  }

  only_option = Assessment { ..nothing_found(), option: 0, option_count: 1 }
  status = status_of([found, none, only_option], [ForbiddenPair { first: "B", second: "X" }])
  expect "{status}" == """
    left: NOT COMPLIANT
      AD-1: NOT MET
        applies: A -> B
        option 2 of 3
        missing: C
        met: B
        unsafe: U (2 installed)
      AD-2: not applicable
      AD-3: met
      forbidden pair: B with X
    """
}

test "a missing part or an unsafe one is enough to fail a directive and its assembly" {
  missing = Assessment { ..nothing_found(), findings: [:missing("A")] }
  unsafe = Assessment {
    ..nothing_found(),
    unsafe_parts: [UnsafePart { part: "U", positions: [0] }],
  }

  status = status_of([nothing_found(), each(missing, unsafe), none])
  expect status.directives.map(directive => directive.verdict())
    == [:met, :not_met, :not_applicable]
  expect not status.is_compliant()
}

expect status_of([nothing_found(), none]).is_compliant()
expect not status_of([none], [ForbiddenPair { first: "A", second: "B" }]).is_compliant()
expect "{status_of([])}" == "left: compliant"

test "a reference on a status that's built by hand excuses only missing parts" {
  missing = Assessment { ..nothing_found(), findings: [:missing("A")] }
  unsafe = Assessment { ..missing, unsafe_parts: [UnsafePart { part: "U", positions: [0] }] }
  var status = status_of([missing, unsafe, nothing_found(), none])
  for edit directive in status.directives { directive.approved_by = "AMOC-1" }
  expect status.directives.map(directive => verdict_text(directive))
    == ["approved by AMOC-1", "NOT MET", "met", "not applicable"]
}
