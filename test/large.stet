// Runs checks that are far larger than a real one, each in a different direction.

import interchange { Assembly, Cycle, Entry, Report, check }

fn numbered(prefix: Str, count: Size) -> List<Text> { List.filled_by(count, i => "{prefix}{i}") }

fn number_of(part: Str) -> Int { part[1..].to_int() else panic("each part has a number") }

// Each part is replaced by the next two, so there are exponentially many routes to the last.
fn ladder(part: Str, last: Int) -> Entry {
  n = number_of(part)
  Entry { replaced_by: [n + 1, n + 2].filter(next => next <= last).map(next => "P{next}") }
}

fn long_chain() -> Bool {
  reports =
    check(["P0"], [Assembly { name: "a", installed: ["P500000"] }], part => ladder(part, 500_000))
  reports[0].findings[0] is :met(chain) and chain.parts.size == 250_001
}

fn long_cycle() -> Bool {
  _ = check(["P0"], [], part => Entry {
    replaced_by: ["P{(number_of(part) + 1) % 500_000}"],
  }) catch Cycle { parts } {
    return parts.size == 500_001
  }

  false
}

// P7 is replaced by Q7, which may not be mixed with X7.
fn lettered(part: Str) -> Entry {
  if part.starts_with("P") { return Entry { replaced_by: ["Q{part[1..]}"] } }
  if part.starts_with("Q") { return Entry { incompatible_with: ["X{part[1..]}"] } }
  Entry {}
}

fn large_fleet() -> Bool {
  fleet = List.filled_by(20_000, i => Assembly {
    name: "a{i}",
    installed: numbered("Q", 200) + ["X{i % 400}"],
  })

  check(numbered("P", 20), fleet, lettered).count(report => report.is_compliant()) == 10_000
}

fn large_assembly() -> Bool {
  fleet = [Assembly { name: "a", installed: numbered("Q", 200_000) + numbered("X", 200_000) }]
  check(numbered("P", 20), fleet, lettered)[0].forbidden_pairs.size == 200_000
}

// Every one of the requirements competes for every one of the parts.
fn too_few_fasteners() -> Bool {
  fleet = [Assembly { name: "a", installed: List.filled(2_000, "Q1") }]
  check(List.filled(4_000, "P1"), fleet, lettered)[0].missing_parts().size == 2_000
}

fn run(name: Str, is_right: fn() -> Bool fails Cycle) {
  start = Clock.monotonic()
  if not is_right() { panic("wrong answer for {name}") }
  Console.print("{name}: {Clock.monotonic() - start}")
}

fn main() {
  run("a long chain", long_chain)
  run("a long cycle", long_cycle)
  run("a large fleet", large_fleet)
  run("a large assembly", large_assembly)
  run("too few fasteners", too_few_fasteners)
}
