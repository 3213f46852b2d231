test "a report prints its verdict and its reasons" {
  met: Finding = :met(Chain { parts: ["A", "B"], position: 0 })
  pair = ForbiddenPair { first: "B", second: "X" }
  good = Report { assembly: "left", findings: [met], forbidden_pairs: [] }
  expect "{good}" == "left: compliant\n  met: A -> B"

  bad = Report { assembly: "right", findings: [:missing("C"), met], forbidden_pairs: [pair] }
  expect "{bad}" == """
    right: NOT COMPLIANT
      missing: C
      met: A -> B
      forbidden pair: B with X
    """
}
