// The comparisons with the model that the tests of both calls make.

import interchange { Report }
import ./world { Part, World, part_named }

pub fn expect_steps(world: World, parts: [Text]) {
  for i in 1..parts.size {
    expect world.replacements.has((part_named(parts[i - 1]), part_named(parts[i])))
  }
}

// A cycle is only reported if a part that's followed leads to one. It repeats just its first part.
pub fn expect_cycle(world: World, followed: [Part], parts: [Text]) {
  expect world.has_cycle_after(followed)
  expect parts.first() == parts.last() and Set.of(parts).size == parts.size - 1
  expect_steps(world, parts)
}

pub fn expect_report(world: World, required: [Part], installed: [Part], report: Report) {
  most = world.most_met(required, installed)
  clashes = world.clashes(installed)
  expect report.is_compliant() == (most == required.size and clashes.is_empty())
  expect report.missing_parts().size == required.size - most
  expect report.forbidden_pairs.map(pair => (pair.first, pair.second)).sorted() == clashes

  var used = Set<Int>(), exact = List<Part>()
  for i, part in required {
    match report.findings[i] {
      :missing(name) => expect name == part.name
      :met(chain) => {
        expect used.add(chain.position)
        last = installed[chain.position]
        expect chain.parts.first() == part.name and chain.parts.last() == last.name
        expect_steps(world, chain.parts)
        if chain.parts.size == 1 {
          exact.push(part)
        } else {
          expect not world.leads(part, last, chain.parts.size - 2)
        }
      }
    }
  }

  // A part meets the requirement for its own number before any other.
  for part in Part.all {
    expect exact.count(each => each == part)
      == min(required.count(each => each == part), installed.count(each => each == part))
  }
}
