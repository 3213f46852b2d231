// Checks lists of dozens of required parts, which are too long for the model that tries everything.
// It looks at what no claim covers: which requirement a part goes to, and what a reader is shown.

import interchange { Assembly, Entry, Report, check }
import random

const part_count = 40

fn draw_parts(edit rng: random.Rng, count: Size) -> List<Text> {
  List.filled_by(count, _ => "P{rng.below(part_count)}")
}

// A part is only replaced by some of the next few, so there are long chains and no cycles.
fn draw_catalog(edit rng: random.Rng) -> Map<Text, Entry> {
  var catalog = Map<Text, Entry>()
  for part in 0..part_count {
    var entry = Entry {}
    for newer in part + 1..min(part + 6, part_count) {
      if rng.below(4) == 0 { entry.replaced_by.push("P{newer}") }
    }

    rng.shuffle(edit entry.replaced_by)
    if rng.below(20) == 0 { entry.incompatible_with = draw_parts(edit rng, 1) }
    catalog["P{part}"] = entry
  }

  catalog
}

fn expect_own_numbers_first(required: [Text], installed: [Text], report: Report) {
  for part in Set.of(required) {
    exact = report.findings.count(finding => finding is :met(chain) and chain.parts == [part])
    expect exact == min(required.count(each => each == part), installed.count(each => each == part))
  }
}

fn expect_shown_in_full(required: [Text], report: Report) {
  var missing = List<Text>(), reasons = List<Text>()
  for i, part in required {
    if report.findings[i] is :met(chain) {
      reasons.push("  met: {chain.parts.join(" -> ")}")
    } else {
      missing.push(part)
      reasons.push("  missing: {part}")
    }
  }

  for pair in report.forbidden_pairs {
    reasons.push("  forbidden pair: {pair.first} with {pair.second}")
  }

  is_safe = missing.is_empty() and report.forbidden_pairs.is_empty()
  verdict = if is_safe { "compliant" } else { "NOT COMPLIANT" }
  expect report.missing_parts() == missing
  expect "{report}" == "left: {verdict}\n{reasons.join("\n")}"
}

test "each of dozens of parts meets its own number first, and every finding is printed" (
  seed: Int,
) {
  var rng = random.new(seed)
  catalog = draw_catalog(edit rng)
  required = draw_parts(edit rng, 1 + rng.below(40))
  fleet = List.filled_by(4, _ => Assembly {
    name: "left",
    installed: draw_parts(edit rng, 10 + rng.below(60)),
  })

  for i, report in check(required, fleet, part => catalog[part]) {
    expect_own_numbers_first(required, fleet[i].installed, report)
    expect_shown_in_full(required, report)
  }
}

// Each requirement but the last can take its own slot or the next, and the last only fits the first
// slot. So all the others have to move along by one.
test "a part is found even if a thousand requirements have to move" {
  var catalog = Map<Text, Entry>()
  for i in 0..1000 {
    catalog["R{i}"] = Entry { replaced_by: ["S{i}", "S{i + 1}"] }
  }

  catalog["R1000"] = Entry { replaced_by: ["S0"] }

  required = List.filled_by(1001, i => "R{i}")
  fleet = [Assembly { name: "left", installed: List.filled_by(1001, i => "S{i}") }]
  report = check(required, fleet, part => catalog.get(part) else Entry {})[0]
  for i, finding in report.findings {
    expect finding is :met(chain) and chain.position == (i + 1) % 1001
  }
}
