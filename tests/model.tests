// Compares the package with a slow model that tries every possibility.

import interchange {
  Approval, Assembly, Assessment, Chain, Cycle, Directive, Entry, InvalidDirective, Report, Status,
  Verdict, check, check_directives,
}

// There are few parts, so that chains and restrictions often overlap.
type Part = a | b | c | d | e

// A replacement is (older, newer).
data World { replacements: List<(Part, Part)>, restrictions: List<(Part, Part)> }

fn World.entry(self, name: Str) -> Entry {
  Entry {
    replaced_by: names(@replacements.filter(pair => pair.0.name == name).map(pair => pair.1)),
    incompatible_with: names(@restrictions.filter(pair => pair.0.name == name).map(pair => pair.1)),
  }
}

fn names(parts: [Part]) -> List<Text> { parts.map(part => copy part.name) }

fn part_named(name: Str) -> Part {
  Part.from_name(name) else panic("the package made up a part")
}

// Says whether a chain of at most `steps` replacements leads from one part to the other.
fn World.leads(self, from: Part, to: Part, steps: Int = 5) -> Bool {
  from == to
    or steps > 0
      and Part.all.any(next => @replacements.has((from, next)) and @leads(next, to, steps - 1))
}

fn World.has_cycle_after(self, required: [Part]) -> Bool {
  @replacements.any(
    ((older, newer)) => @leads(newer, older) and required.any(part => @leads(part, older))
  )
}

// Returns the most requirements that can be met at once.
fn World.most_met(self, required: [Part], installed: [Part]) -> Int {
  part = required.first() else return 0
  var best = @most_met(required[1..], installed)
  for other in Part.all {
    if installed.find(other) is some(at) and @leads(part, other) {
      best = max(best, 1 + @most_met(required[1..], installed[..at] + installed[at + 1..]))
    }
  }

  best
}

fn World.clashes(self, installed: [Part]) -> List<(Text, Text)> {
  var pairs = List<(Text, Text)>()
  for i, one in installed {
    for other in installed[..i] {
      if @restrictions.has((one, other)) or @restrictions.has((other, one)) {
        both = names([one, other]).sorted()
        pairs.push_unique((both[0], both[1]))
      }
    }
  }

  pairs.sorted()
}

fn World.expect_steps(self, parts: [Text]) {
  for i in 1..parts.size {
    expect @replacements.has((part_named(parts[i - 1]), part_named(parts[i])))
  }
}

fn World.expect_report(self, required: [Part], installed: [Part], report: Report) {
  most = @most_met(required, installed)
  clashes = @clashes(installed)
  expect report.is_compliant() == (most == required.size and clashes.is_empty())
  expect report.missing_parts().size == required.size - most
  expect report.forbidden_pairs.map(pair => (pair.first, pair.second)).sorted() == clashes

  var used = Set<Int>(), exact = List<Part>()
  for i, part in required {
    match report.findings[i] {
      :missing(name) => expect name == part.name
      :met(chain) => {
        expect used.add(chain.position)
        last = installed[chain.position]
        expect chain.parts.first() == part.name and chain.parts.last() == last.name
        @expect_steps(chain.parts)
        if chain.parts.size == 1 {
          exact.push(part)
        } else {
          expect not @leads(part, last, chain.parts.size - 2)
        }
      }
    }
  }

  // A part meets the requirement for its own number before any other.
  for part in Part.all {
    expect exact.count(each => each == part)
      == min(required.count(each => each == part), installed.count(each => each == part))
  }
}

fn World.expect_agreement(self, required: [Part], fleet: [List<Part>]) {
  assemblies = fleet.map(parts => Assembly { name: "any", installed: names(parts) })
  reports = check(names(required), assemblies, name => @entry(name)) catch Cycle { parts } {
    expect @has_cycle_after(required)
    expect parts.first() == parts.last() and Set.of(parts).size == parts.size - 1
    @expect_steps(parts)
    return
  }

  expect not @has_cycle_after(required)
  for i, installed in fleet { @expect_report(required, installed, reports[i]) }
}

type Parts = List<Part> where it.size <= 5
type Fleet = List<List<Part>> where it.size <= 3

test "reports and cycles agree with the model, for any catalog" (
  world: World,
  required: Parts,
  fleet: Fleet,
) {
  world.expect_agreement(required, fleet)
}

// Most catalogs that are drawn freely have a cycle, so here each replacement goes up the alphabet.
test "reports agree with the model, for a catalog with no cycle" (
  world: World,
  required: Parts,
  fleet: Fleet,
) {
  replacements = world.replacements.filter(((older, newer)) => Int(older) < Int(newer))
  World { ..world, replacements }.expect_agreement(required, fleet)
}

test "reports on lists of two agree with the model, for all replacements among three parts" {
  parts = Part.all[..3]
  pairs = parts.flat_map(older => parts.map(newer => (older, newer)))
  lists = pairs.map(((first, second)) => List.filled(1, first) + [second])
  for subset in 0..1 << pairs.size {
    var replacements = List<(Part, Part)>()
    for bit, pair in pairs {
      if (subset >> bit) & 1 == 1 { replacements.push(pair) }
    }

    for required in lists {
      World { replacements, restrictions: [(:a, :c)] }.expect_agreement(required, lists)
    }
  }
}

// Nothing provides this port, so each question gets a new answer, as it might from a live database.
port LiveCatalog {
  entry(part: Part) readonly -> LiveEntry
}

data LiveEntry { replaced_by: List<Part>, incompatible_with: List<Part> }

fn LiveEntry.newer_than(self, part: Part) -> List<Part> {
  @replaced_by.filter(newer => Int(part) < Int(newer))
}

fn from_live_catalog(name: Str) -> Entry {
  live = LiveCatalog.entry(part_named(name))
  Entry {
    replaced_by: names(live.newer_than(part_named(name))),
    incompatible_with: names(live.incompatible_with),
  }
}

// Returns the catalog that the answers so far make up. No part may have been asked about twice.
fn live_answers() -> World {
  var answers = World { replacements: [], restrictions: [] }, asked = Set<Part>()
  for call in LiveCatalog.entry.calls {
    part = call.args.part
    live = call.result else panic("each question was answered")
    expect asked.add(part)
    for newer in live.newer_than(part) { answers.replacements.push((part, newer)) }
    for other in live.incompatible_with { answers.restrictions.push((part, other)) }
  }

  answers
}

test "reports agree with the answers that a changing catalog gave" (required: Parts, fleet: Fleet) {
  assemblies = fleet.map(parts => Assembly { name: "any", installed: names(parts) })
  reports = check(names(required), assemblies, from_live_catalog)

  answers = live_answers()
  for i, installed in fleet { answers.expect_report(required, installed, reports[i]) }
}

// There are few names too, so that directives and approvals often share one.
type Name = ad_1 | ad_2 | ad_3

type FewParts = List<Part> where it.size <= 3
type Options = List<FewParts> where it.size <= 3
data DrawnDirective { name: Name, applies_to: FewParts, unsafe: FewParts, options: Options }
type Directives = List<DrawnDirective> where it.size <= 3

// What a planner's sheet may have for a reference. A real one is numbered by its position.
type Cell = real | padded | empty | spaces
data DrawnApproval { directive: Name, cell: Cell }

fn DrawnApproval.reference(self, position: Int) -> Text {
  match @cell {
    :real => "AMOC-{position}"
    :padded => " \u{200B}AMOC-{position}\u{A0}"
    :empty => ""
    :spaces => " \t\n\u{A0}\u{200B}\u{FEFF}"
  }
}

fn DrawnApproval.counts_for(self, name: Name) -> Bool {
  @directive == name and @cell is :real | :padded
}

data DrawnAssembly { installed: List<Part>, approvals: List<DrawnApproval> }
type DrawnFleet = List<DrawnAssembly> where it.size <= 3

fn DrawnAssembly.built(self) -> Assembly {
  approvals = List.filled_by(@approvals.size, i => Approval {
    directive: @approvals[i].directive.name,
    reference: @approvals[i].reference(i),
  })

  Assembly { name: "any", installed: names(@installed), approvals }
}

fn DrawnDirective.followed(self) -> List<Part> { @applies_to + @options.flat_map(option => option) }

fn named(drawn: [DrawnDirective]) -> List<Directive> {
  drawn.map(each => Directive {
    name: each.name.name,
    applies_to: names(each.applies_to),
    unsafe: names(each.unsafe),
    options: each.options.map(option => names(option)),
  })
}

fn DrawnDirective.is_refused(self) -> Bool {
  @options.has([]) or (@options.is_empty() and @unsafe.is_empty())
}

// Many drawn directives would be refused, so this mends them for the tests of what's accepted.
fn accepted(drawn: [DrawnDirective]) -> List<DrawnDirective> {
  drawn.map(each => {
    mended = DrawnDirective {
      ..each,
      options: each.options.filter(option => not option.is_empty()),
    }

    if mended.is_refused() { DrawnDirective { ..mended, unsafe: [:e] } } else { mended }
  })
}

fn World.covers(self, applies_to: [Part], installed: [Part], steps: Int = 5) -> Bool {
  applies_to.any(part => installed.any(held => @leads(part, held, steps)))
}

fn World.expect_applies(self, applies_to: [Part], installed: [Part], applies: Chain?) {
  expect (applies is none) == applies_to.is_empty()
  Chain { parts, position } = applies else return
  expect applies_to.has(part_named(parts[0])) and parts.last() == installed[position].name
  @expect_steps(parts)
  expect parts.size == 1 or not @covers(applies_to, installed, parts.size - 2)
}

// Returns how many parts the best option lacks. It's judged as if the unsafe parts had come off.
fn World.expect_option(self, drawn: DrawnDirective, installed: [Part], found: Assessment) -> Int {
  safe = installed.filter(part => not drawn.unsafe.has(part))
  missing = drawn.options.map(option => option.size - @most_met(option, safe))
  expect found.option_count == drawn.options.size
  fewest = missing.min() else {
    expect found.option is none and found.findings.is_empty()
    return 0
  }

  best = missing.find(fewest) else panic("the fewest is one of them")
  expect found.option == best and found.findings.size == drawn.options[best].size

  var findings = copy found.findings
  for edit finding in findings {
    if edit finding is :met(chain) {
      expect not drawn.unsafe.has(installed[chain.position])
      chain.position = installed[..chain.position].count(part => not drawn.unsafe.has(part))
    }
  }

  report = Report { assembly: "any", findings, forbidden_pairs: [] }
  World { ..self, restrictions: [] }.expect_report(drawn.options[best], safe, report)
  fewest
}

fn unsafe_copies(unsafe: [Part], installed: [Part]) -> List<(Text, List<Size>)> {
  var copies = List<(Text, List<Size>)>()
  for part in unsafe {
    var positions = List<Size>()
    for position, held in installed {
      if held == part { positions.push(position) }
    }

    if installed.has(part) { copies.push_unique((part.name, positions)) }
  }

  copies
}

// Each missing part is printed as the one to fit, unless its own directive calls it unsafe.
fn expect_parts_to_fit(directives: [DrawnDirective], status: Status) {
  var to_fit = List<Text>()
  for i, drawn in directives {
    found = status.directives[i].assessment else continue
    var unsafe = List<Text>()
    for finding in found.findings {
      if finding is :missing(part) {
        is_unsafe = drawn.unsafe.has(part_named(part))
        if is_unsafe { unsafe.push(part) }
        to_fit.push(if is_unsafe { "a replacement for {part}" } else { part })
      }
    }

    expect found.needs_replacement == unsafe
  }

  text = "{status}"
  expect text.lines().filter_map(line => line.strip_prefix("    missing: ")).map(part => copy part)
    == to_fit
}

fn World.expect_status(
  self,
  directives: [DrawnDirective],
  assembly: DrawnAssembly,
  status: Status,
) {
  installed = assembly.installed
  var verdicts = List<Verdict>()
  for i, drawn in directives {
    expect status.directives[i].name == drawn.name.name
    if drawn.applies_to.is_empty() or @covers(drawn.applies_to, installed) {
      found = status.directives[i].assessment else panic("the directive applies")
      @expect_applies(drawn.applies_to, installed, found.applies)
      missing = @expect_option(drawn, installed, found)
      unsafe = unsafe_copies(drawn.unsafe, installed)
      expect found.unsafe_parts.map(each => (each.part, each.positions)) == unsafe
      verdicts.push(if missing == 0 and unsafe.is_empty() { :met } else { :not_met })
    } else {
      verdicts.push(:not_applicable)
    }
  }

  // A directive that would be NOT MET is approved instead, unless an unsafe part is still on.
  for i, drawn in directives {
    if verdicts[i] == :not_met
        and not installed.any(part => drawn.unsafe.has(part))
        and assembly.approvals.find_where(each => each.counts_for(drawn.name)) is some(first) {
      verdicts[i] = :approved
      expect status.directives[i].approved_by == assembly.approvals[first].reference(first)
    } else {
      expect status.directives[i].approved_by is none
    }
  }

  clashes = @clashes(installed)
  expect status.directives.map(directive => directive.verdict()) == verdicts
  expect status.forbidden_pairs.map(pair => (pair.first, pair.second)).sorted() == clashes
  expect status.is_compliant() == (clashes.is_empty() and not verdicts.has(:not_met))
  expect_parts_to_fit(directives, status)
}

fn World.expect_statuses(self, directives: [DrawnDirective], fleet: [DrawnAssembly]) {
  followed = directives.flat_map(drawn => drawn.followed())
  assemblies = fleet.map(drawn => drawn.built())
  statuses = check_directives(
    named(directives),
    assemblies,
    name => @entry(name),
  ) catch Cycle { parts } {
    expect @has_cycle_after(followed)
    expect parts.first() == parts.last() and Set.of(parts).size == parts.size - 1
    @expect_steps(parts)
    return
  }

  expect not @has_cycle_after(followed) and statuses.size == fleet.size
  for i, assembly in fleet { @expect_status(directives, assembly, statuses[i]) }

  // Approvals change nothing in the lines under a directive.
  bare = assemblies.map(assembly => Assembly { ..assembly, approvals: [] })
  for i, status in check_directives(named(directives), bare, name => @entry(name)) {
    expect status.directives.map(each => each.assessment)
      == statuses[i].directives.map(each => each.assessment)
  }
}

test "statuses and cycles agree with the model, for any catalog" (
  world: World,
  directives: Directives,
  fleet: DrawnFleet,
) {
  world.expect_statuses(accepted(directives), fleet)
}

test "statuses agree with the model, for a catalog with no cycle" (
  world: World,
  directives: Directives,
  fleet: DrawnFleet,
) {
  replacements = world.replacements.filter(((older, newer)) => Int(older) < Int(newer))
  World { ..world, replacements }.expect_statuses(accepted(directives), fleet)
}

test "statuses agree with the answers that a changing catalog gave" (
  unmended: Directives,
  fleet: DrawnFleet,
) {
  directives = accepted(unmended)
  assemblies = fleet.map(drawn => drawn.built())
  statuses = check_directives(named(directives), assemblies, from_live_catalog)
  answers = live_answers()
  for i, assembly in fleet { answers.expect_status(directives, assembly, statuses[i]) }

  // It asks about all that's named or installed, and follows no unsafe part's replacements.
  followed = directives.flat_map(drawn => drawn.followed())
  for part in Part.all {
    is_needed = followed.any(start => answers.leads(start, part))
      or directives.any(drawn => drawn.unsafe.has(part))
      or fleet.any(assembly => assembly.installed.has(part))
    expect LiveCatalog.entry.calls.any(call => call.args.part == part) == is_needed
  }
}

test "the earliest invalid directive is refused, and valid ones never are" (
  directives: Directives,
  fleet: DrawnFleet,
) {
  assemblies = fleet.map(drawn => drawn.built())
  first = directives.find_where(drawn => drawn.is_refused())
  _ = check_directives(
    named(directives),
    assemblies,
    from_live_catalog,
  ) catch InvalidDirective(found) {
    expect first == found.position and LiveCatalog.entry.calls.is_empty()
    refused = directives[found.position]
    expect found.name == refused.name.name and refused.options.find([]) == found.empty_option
    return
  }

  expect first is none
}
