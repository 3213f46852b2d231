// Compares what `check_directives` returns with the model.

import interchange {
  Assembly, Assessment, Chain, Cycle, InvalidDirective, Report, Status, Verdict, check_directives,
}
import ./compare { expect_cycle, expect_report, expect_steps }
import ./drawn {
  Directives, DrawnAssembly, DrawnDirective, DrawnFleet, accepted, named, without_cycles,
}
import ./live { LiveCatalog, from_live_catalog, live_answers }
import ./world { Part, World, part_named, unsafe_copies }

fn expect_applies(world: World, applies_to: [Part], installed: [Part], applies: Chain?) {
  expect (applies is none) == applies_to.is_empty()
  Chain { parts, position } = applies else return
  expect applies_to.has(part_named(parts[0])) and parts.last() == installed[position].name
  expect_steps(world, parts)
  expect parts.size == 1 or not world.covers(applies_to, installed, parts.size - 2)
}

// Returns how many parts the best option lacks. It's judged as if the unsafe parts had come off.
fn expect_option(world: World, drawn: DrawnDirective, installed: [Part], found: Assessment) -> Int {
  safe = installed.filter(part => not drawn.unsafe.has(part))
  missing = drawn.options.map(option => option.size - world.most_met(option, safe))
  expect found.option_count == drawn.options.size
  fewest = missing.min() else {
    expect found.option is none and found.findings.is_empty()
    return 0
  }

  best = missing.find(fewest) else panic("the fewest is one of them")
  expect found.option == best and found.findings.size == drawn.options[best].size

  var findings = copy found.findings
  for edit finding in findings {
    if edit finding is :met(chain) {
      expect not drawn.unsafe.has(installed[chain.position])
      chain.position = installed[..chain.position].count(part => not drawn.unsafe.has(part))
    }
  }

  report = Report { assembly: "any", findings, forbidden_pairs: [] }
  expect_report(World { ..world, restrictions: [] }, drawn.options[best], safe, report)
  fewest
}

// Each missing part is printed as the one to fit, unless its own directive calls it unsafe.
fn expect_parts_to_fit(directives: [DrawnDirective], status: Status) {
  var to_fit = List<Text>()
  for i, drawn in directives {
    found = status.directives[i].assessment else continue
    var unsafe = List<Text>()
    for finding in found.findings {
      if finding is :missing(part) {
        is_unsafe = drawn.unsafe.has(part_named(part))
        if is_unsafe { unsafe.push(part) }
        to_fit.push(if is_unsafe { "a replacement for {part}" } else { part })
      }
    }

    expect found.needs_replacement == unsafe
  }

  text = "{status}"
  expect text.lines().filter_map(line => line.strip_prefix("    missing: ")).map(part => copy part)
    == to_fit
}

fn expect_status(
  world: World,
  directives: [DrawnDirective],
  assembly: DrawnAssembly,
  status: Status,
) {
  installed = assembly.installed
  var verdicts = List<Verdict>()
  for i, drawn in directives {
    expect status.directives[i].name == drawn.name.name
    if drawn.applies_to.is_empty() or world.covers(drawn.applies_to, installed) {
      found = status.directives[i].assessment else panic("the directive applies")
      expect_applies(world, drawn.applies_to, installed, found.applies)
      missing = expect_option(world, drawn, installed, found)
      unsafe = unsafe_copies(drawn.unsafe, installed)
      expect found.unsafe_parts.map(each => (each.part, each.positions)) == unsafe
      verdicts.push(if missing == 0 and unsafe.is_empty() { :met } else { :not_met })
    } else {
      verdicts.push(:not_applicable)
    }
  }

  // A directive that would be NOT MET is approved instead, unless an unsafe part is still on.
  for i, drawn in directives {
    if verdicts[i] == :not_met
        and not installed.any(part => drawn.unsafe.has(part))
        and assembly.approvals.find_where(each => each.counts_for(drawn.name)) is some(first) {
      verdicts[i] = :approved
      expect status.directives[i].approved_by == assembly.approvals[first].reference(first)
    } else {
      expect status.directives[i].approved_by is none
    }
  }

  clashes = world.clashes(installed)
  expect status.directives.map(directive => directive.verdict()) == verdicts
  expect status.forbidden_pairs.map(pair => (pair.first, pair.second)).sorted() == clashes
  expect status.is_compliant() == (clashes.is_empty() and not verdicts.has(:not_met))
  expect_parts_to_fit(directives, status)
}

fn expect_statuses(world: World, directives: [DrawnDirective], fleet: [DrawnAssembly]) {
  followed = directives.flat_map(drawn => drawn.followed())
  assemblies = fleet.map(drawn => drawn.built())
  statuses = check_directives(
    named(directives),
    assemblies,
    name => world.entry(name),
  ) catch Cycle { parts } {
    expect_cycle(world, followed, parts)
    return
  }

  expect not world.has_cycle_after(followed) and statuses.size == fleet.size
  for i, assembly in fleet { expect_status(world, directives, assembly, statuses[i]) }

  // Approvals change nothing in the lines under a directive.
  bare = assemblies.map(assembly => Assembly { ..assembly, approvals: [] })
  for i, status in check_directives(named(directives), bare, name => world.entry(name)) {
    expect status.directives.map(each => each.assessment)
      == statuses[i].directives.map(each => each.assessment)
  }
}

test "statuses and cycles agree with the model, for any catalog" (
  world: World,
  directives: Directives,
  fleet: DrawnFleet,
) {
  expect_statuses(world, accepted(directives), fleet)
}

test "statuses agree with the model, for a catalog with no cycle" (
  world: World,
  directives: Directives,
  fleet: DrawnFleet,
) {
  expect_statuses(without_cycles(world), accepted(directives), fleet)
}

test "statuses agree with the answers that a changing catalog gave" (
  unmended: Directives,
  fleet: DrawnFleet,
) {
  directives = accepted(unmended)
  assemblies = fleet.map(drawn => drawn.built())
  statuses = check_directives(named(directives), assemblies, from_live_catalog)
  answers = live_answers()
  for i, assembly in fleet { expect_status(answers, directives, assembly, statuses[i]) }

  // It asks about all that's named or installed, and follows no unsafe part's replacements.
  followed = directives.flat_map(drawn => drawn.followed())
  for part in Part.all {
    is_needed = followed.any(start => answers.leads(start, part))
      or directives.any(drawn => drawn.unsafe.has(part))
      or fleet.any(assembly => assembly.installed.has(part))
    expect LiveCatalog.entry.calls.any(call => call.args.part == part) == is_needed
  }
}

test "the earliest invalid directive is refused, and valid ones never are" (
  directives: Directives,
  fleet: DrawnFleet,
) {
  assemblies = fleet.map(drawn => drawn.built())
  first = directives.find_where(drawn => drawn.is_refused())
  _ = check_directives(
    named(directives),
    assemblies,
    from_live_catalog,
  ) catch InvalidDirective(found) {
    expect first == found.position and LiveCatalog.entry.calls.is_empty()
    refused = directives[found.position]
    expect found.name == refused.name.name and refused.options.find([]) == found.empty_option
    return
  }

  expect first is none
}
