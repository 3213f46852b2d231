// Compares the package with a slow model that tries every possibility.

import interchange { Assembly, Cycle, Entry, Report, check }

// There are few parts, so that chains and restrictions often overlap.
type Part = a | b | c | d | e

// A replacement is (older, newer).
data World { replacements: List<(Part, Part)>, restrictions: List<(Part, Part)> }

fn World.entry(self, name: Str) -> Entry {
  Entry {
    replaced_by: names(@replacements.filter(pair => pair.0.name == name).map(pair => pair.1)),
    incompatible_with: names(@restrictions.filter(pair => pair.0.name == name).map(pair => pair.1)),
  }
}

fn names(parts: [Part]) -> List<Text> { parts.map(part => copy part.name) }

fn part_named(name: Str) -> Part {
  Part.from_name(name) else panic("the package made up a part")
}

// Says whether a chain of at most `steps` replacements leads from one part to the other.
fn World.leads(self, from: Part, to: Part, steps: Int = 5) -> Bool {
  from == to
    or steps > 0
      and Part.all.any(next => @replacements.has((from, next)) and @leads(next, to, steps - 1))
}

fn World.has_cycle_after(self, required: [Part]) -> Bool {
  @replacements.any(
    ((older, newer)) => @leads(newer, older) and required.any(part => @leads(part, older))
  )
}

// Returns the most requirements that can be met at once.
fn World.most_met(self, required: [Part], installed: [Part]) -> Int {
  part = required.first() else return 0
  var best = @most_met(required[1..], installed)
  for other in Part.all {
    if installed.find(other) is some(at) and @leads(part, other) {
      best = max(best, 1 + @most_met(required[1..], installed[..at] + installed[at + 1..]))
    }
  }

  best
}

fn World.clashes(self, installed: [Part]) -> List<(Text, Text)> {
  var pairs = List<(Text, Text)>()
  for i, one in installed {
    for other in installed[..i] {
      if @restrictions.has((one, other)) or @restrictions.has((other, one)) {
        both = names([one, other]).sorted()
        pairs.push_unique((both[0], both[1]))
      }
    }
  }

  pairs.sorted()
}

fn World.expect_steps(self, parts: [Text]) {
  for i in 1..parts.size {
    expect @replacements.has((part_named(parts[i - 1]), part_named(parts[i])))
  }
}

fn World.expect_report(self, required: [Part], installed: [Part], report: Report) {
  most = @most_met(required, installed)
  clashes = @clashes(installed)
  expect report.is_compliant() == (most == required.size and clashes.is_empty())
  expect report.missing_parts().size == required.size - most
  expect report.forbidden_pairs.map(pair => (pair.first, pair.second)).sorted() == clashes

  var used = Set<Int>(), exact = List<Part>()
  for i, part in required {
    match report.findings[i] {
      :missing(name) => expect name == part.name
      :met(chain) => {
        expect used.add(chain.position)
        last = installed[chain.position]
        expect chain.parts.first() == part.name and chain.parts.last() == last.name
        @expect_steps(chain.parts)
        if chain.parts.size == 1 {
          exact.push(part)
        } else {
          expect not @leads(part, last, chain.parts.size - 2)
        }
      }
    }
  }

  // A part meets the requirement for its own number before any other.
  for part in Part.all {
    expect exact.count(each => each == part)
      == min(required.count(each => each == part), installed.count(each => each == part))
  }
}

fn World.expect_agreement(self, required: [Part], fleet: [List<Part>]) {
  assemblies = fleet.map(parts => Assembly { name: "any", installed: names(parts) })
  reports = check(names(required), assemblies, name => @entry(name)) catch Cycle { parts } {
    expect @has_cycle_after(required)
    expect parts.first() == parts.last() and Set.of(parts).size == parts.size - 1
    @expect_steps(parts)
    return
  }

  expect not @has_cycle_after(required)
  for i, installed in fleet { @expect_report(required, installed, reports[i]) }
}

type Directive = List<Part> where it.size <= 5
type Fleet = List<List<Part>> where it.size <= 3

test "any catalog" (world: World, required: Directive, fleet: Fleet) {
  world.expect_agreement(required, fleet)
}

// Most catalogs that are drawn freely have a cycle, so here each replacement goes up the alphabet.
test "a catalog with no cycle" (world: World, required: Directive, fleet: Fleet) {
  replacements = world.replacements.filter(((older, newer)) => Int(older) < Int(newer))
  World { ..world, replacements }.expect_agreement(required, fleet)
}

test "every set of replacements among three parts, for directives and assemblies of two" {
  parts = Part.all[..3]
  pairs = parts.flat_map(older => parts.map(newer => (older, newer)))
  lists = pairs.map(((first, second)) => List.filled(1, first) + [second])
  for subset in 0..1 << pairs.size {
    var replacements = List<(Part, Part)>()
    for bit, pair in pairs {
      if (subset >> bit) & 1 == 1 { replacements.push(pair) }
    }

    for required in lists {
      World { replacements, restrictions: [(:a, :c)] }.expect_agreement(required, lists)
    }
  }
}

// Nothing provides this port, so each question gets a new answer, as it might from a live database.
port LiveCatalog {
  entry(part: Part) readonly -> LiveEntry
}

data LiveEntry { replaced_by: List<Part>, incompatible_with: List<Part> }

fn LiveEntry.newer_than(self, part: Part) -> List<Part> {
  @replaced_by.filter(newer => Int(part) < Int(newer))
}

fn from_live_catalog(name: Str) -> Entry {
  live = LiveCatalog.entry(part_named(name))
  Entry {
    replaced_by: names(live.newer_than(part_named(name))),
    incompatible_with: names(live.incompatible_with),
  }
}

test "a catalog that keeps changing" (required: Directive, fleet: Fleet) {
  assemblies = fleet.map(parts => Assembly { name: "any", installed: names(parts) })
  reports = check(names(required), assemblies, from_live_catalog)

  var answers = World { replacements: [], restrictions: [] }, asked = Set<Part>()
  for call in LiveCatalog.entry.calls {
    part = call.args.part
    live = call.result else panic("each question was answered")
    expect asked.add(part)
    for newer in live.newer_than(part) { answers.replacements.push((part, newer)) }
    for other in live.incompatible_with { answers.restrictions.push((part, other)) }
  }

  for i, installed in fleet { answers.expect_report(required, installed, reports[i]) }
}
