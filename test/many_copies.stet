// An assembly may have thousands of copies of one part, such as a rivet. A check's time and memory
// have to grow in step with their number, so each case here runs under a limit on both.

import interchange { Assembly, Cycle, Entry, Report, check }
import tasks

type Catalog = Map<Text, Entry>

fn copies(count: Size, part: Str) -> List<Text> { List.filled(count, copy part) }

fn check_one(required: [Text], installed: [Text], catalog: Catalog) -> Report {
  fleet = [Assembly { name: "panel", installed }]
  check(required, fleet, part => catalog.get(part) else Entry {})[0]
}

// The R4s could go to either requirement, but only they will do for the R3s.
fn rivets_of_two_ages() -> Bool {
  var catalog = Catalog()
  for n in 1..4 { catalog["R{n}"] = Entry { replaced_by: ["R{n + 1}"] } }

  required = copies(2_000, "R1") + copies(2_000, "R3")
  check_one(required, copies(2_000, "R4") + copies(2_000, "R2"), catalog).is_compliant()
}

fn identical_rivets() -> Bool {
  check_one(copies(20_000, "R1"), copies(20_000, "R1"), Catalog()).is_compliant()
}

fn rivets_with_many_restrictions() -> Bool {
  var catalog = Catalog()
  catalog["R1"] = Entry { incompatible_with: List.filled_by(50_000, i => "X{i}") }
  check_one([], copies(200_000, "R1") + ["X7"], catalog).forbidden_pairs.size == 1
}

fn passes(name: Str, is_right: concurrent fn() -> Bool fails Cycle) -> Bool {
  limits = tasks.Limits { cpu: :total(5s), memory: 256 << 20 }
  was_right = tasks.isolated(limits: limits, is_right) catch tasks.StopReport(stop) {
    Console.print("{name}: {stop}")
    return false
  }

  if not was_right { Console.print("{name}: wrong answer") }
  was_right
}

fn main() -> u8 {
  results = [
    passes("rivets of two ages", rivets_of_two_ages),
    passes("identical rivets", identical_rivets),
    passes("rivets with many restrictions", rivets_with_many_restrictions),
  ]

  if results.has(false) { 1 } else { 0 }
}
