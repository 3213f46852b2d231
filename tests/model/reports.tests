// Compares what `check` returns with the model.

import interchange { Assembly, Cycle, check }
import ./compare { expect_cycle, expect_report }
import ./drawn { Fleet, Parts, without_cycles }
import ./live { from_live_catalog, live_answers }
import ./world { Part, World, names }

fn expect_reports(world: World, required: [Part], fleet: [List<Part>]) {
  assemblies = fleet.map(parts => Assembly { name: "any", installed: names(parts) })
  reports = check(names(required), assemblies, name => world.entry(name)) catch Cycle { parts } {
    expect_cycle(world, required, parts)
    return
  }

  expect not world.has_cycle_after(required)
  for i, installed in fleet { expect_report(world, required, installed, reports[i]) }
}

test "reports and cycles agree with the model, for any catalog" (
  world: World,
  required: Parts,
  fleet: Fleet,
) {
  expect_reports(world, required, fleet)
}

test "reports agree with the model, for a catalog with no cycle" (
  world: World,
  required: Parts,
  fleet: Fleet,
) {
  expect_reports(without_cycles(world), required, fleet)
}

test "reports on lists of two agree with the model, for all replacements among three parts" {
  parts = Part.all[..3]
  pairs = parts.flat_map(older => parts.map(newer => (older, newer)))
  lists = pairs.map(((first, second)) => List.filled(1, first) + [second])
  for subset in 0..1 << pairs.size {
    var replacements = List<(Part, Part)>()
    for bit, pair in pairs {
      if (subset >> bit) & 1 == 1 { replacements.push(pair) }
    }

    for required in lists {
      expect_reports(World { replacements, restrictions: [(:a, :c)] }, required, lists)
    }
  }
}

test "reports agree with the answers that a changing catalog gave" (required: Parts, fleet: Fleet) {
  assemblies = fleet.map(parts => Assembly { name: "any", installed: names(parts) })
  reports = check(names(required), assemblies, from_live_catalog)

  answers = live_answers()
  for i, installed in fleet { expect_report(answers, required, installed, reports[i]) }
}
