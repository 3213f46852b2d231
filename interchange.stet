// Decides whether the parts installed on aircraft assemblies satisfy airworthiness directives,
// even when newer part numbers have superseded the ones that they name.

pub module

must be proved
must only panic explicitly
must terminate

import ./rules/approval
import ./rules/catalog { ask, was_answer }
import ./rules/chains { is_step, route_is_chain }
import ./rules/directive { are_chain_starts, chain_starts, is_chain_start }
import ./rules/finding
import ./rules/groups { Groups }
import ./rules/index { Holdings, Index }
import ./rules/judge { Judge, is_indexed, is_right_status }
import ./rules/lemmas { chain_makes_it_apply, passing_leaves_nothing_unsafe }
import ./rules/mixing { are_forbidden_pairs, forbidden_pairs, read_restrictions, was_restricted }
import ./rules/refusal { first_invalid, is_first_invalid, is_valid }
import ./rules/replacements {
  Replacements, was_listed, was_listed_as_cycle, was_listed_as_route, was_named,
}
import ./rules/report
import ./rules/requirements { are_right_findings, are_sound, count_no_part_twice, findings_for }
import ./rules/status

pub type Entry = catalog.Entry
pub type Report = report.Report
pub type Finding = finding.Finding
pub type Chain = finding.Chain
pub type ForbiddenPair = mixing.ForbiddenPair
pub type Cycle = replacements.Cycle
pub type Directive = directive.Directive
pub type InvalidDirective = refusal.InvalidDirective
pub type Approval = approval.Approval
pub type Status = status.Status
pub type DirectiveStatus = status.DirectiveStatus
pub type Verdict = status.Verdict
pub type Assessment = status.Assessment
pub type UnsafePart = status.UnsafePart

// `installed` has a part number for each part, so a number is repeated if there are several.
// Only `check_directives` looks at `approvals`.
pub data Assembly { name: Text, installed: List<Text>, approvals: List<Approval> = [] }

// Returns a report for each assembly, in order. Each required part needs an installed part of its
// own, which is either that part or one that a chain of replacements leads to.
//
// It fails if the replacements of a required part lead into a cycle, or if `lookup` fails.
pub fn check<E>(
  required: [Text],
  assemblies: [Assembly],
  lookup: readonly fn(Str) -> Entry fails E,
) -> List<Report> fails Cycle | E {
  claim if succeeds {
    result.size == assemblies.size
      and every i in 0..result.size { result[i].assembly == assemblies[i].name }
  }

  // No part is asked about twice, so the answers can't contradict each other, and no cycle is
  // followed. No part is made up either, so the questions run out when the catalog's parts do.
  claim before ask(part, _) { ask(part, _) never called }
  claim before ask(part, _) {
    was_named(required, part) or any assembly in assemblies { assembly.installed.has(part) }
  }

  // Each report is exactly right for the replacements and the restrictions that the lookup gave.
  claim if succeeds {
    any Replacements.read(_, _) returned replacements {
      are_answers(replacements, required) and every i in 0..assemblies.size {
        are_right_findings(replacements, required, assemblies[i].installed, [], result[i].findings)
      }
    }
  }

  claim if succeeds {
    any read_restrictions(_, _, _) returned restrictions {
      every i in 0..assemblies.size {
        are_forbidden_pairs(restrictions, assemblies[i].installed, result[i].forbidden_pairs)
          and every part in assemblies[i].installed {
            restrictions.has(part) and was_restricted(part, restrictions[part])
          }
      }
    }
  }

  claim if fails Cycle { parts } { was_listed_as_cycle(required, parts) }

  // The harm to rule out is an unsafe assembly that passes. This goes by the lookup's own answers.
  claim if succeeds {
    every i in 0..assemblies.size {
      if result[i].is_compliant() {
        has_every_part(required, assemblies[i].installed, result[i].findings)
          and mixes_safely(assemblies[i].installed)
      }
    }
  }

  replacements = Replacements.read(required, lookup)
  index = Index(required, replacements)
  required_groups = Groups(required)
  restrictions = read_restrictions(installed_parts(assemblies), replacements.entries, lookup)
  var reports = List<Report>()
  for done, assembly in assemblies {
    invariant reports.size == done
    invariant every i in 0..done { reports[i].assembly == assemblies[i].name }
    invariant every i in 0..done {
      are_right_findings(index.source, required, assemblies[i].installed, [], reports[i].findings)
    }

    invariant every i in 0..done {
      are_forbidden_pairs(restrictions, assemblies[i].installed, reports[i].forbidden_pairs)
    }

    installed = Groups(assembly.installed)
    reports.push(Report {
      assembly: assembly.name,
      findings: findings_for(Holdings(index, installed), required_groups, unsafe: Groups([])),
      forbidden_pairs: forbidden_pairs(restrictions, installed),
    })
  }

  reports
}

// Returns a status for each assembly, in order. Each directive is judged alone, so one installed
// part may serve several. An assembly's approval for a directive excuses its missing parts, unless
// one of its unsafe parts is installed.
//
// It fails with an `InvalidDirective`, before `lookup` is asked anything, if a directive has an
// empty option, or has no options and no unsafe parts. It also fails if `lookup` fails, or if the
// replacements of a part under `applies_to` or in any option lead into a cycle. A directive can
// fail the call even if it applies to nothing.
pub fn check_directives<E>(
  directives: [Directive],
  assemblies: [Assembly],
  lookup: readonly fn(Str) -> Entry fails E,
) -> List<Status> fails InvalidDirective | Cycle | E {
  claim if succeeds {
    result.size == assemblies.size
      and every i in 0..result.size { result[i].assembly == assemblies[i].name }
  }

  // A call is refused exactly when a directive isn't valid, and then the lookup is asked nothing.
  claim (fails InvalidDirective) == any each in directives { not is_valid(each) }
  claim if fails InvalidDirective(found) {
    is_first_invalid(directives, found) and ask never called
  }

  // No part is asked about twice, none is made up, and none that a directive names is left out.
  claim before ask(part, _) { ask(part, _) never called }
  claim before ask(part, _) {
    was_named([], part)
      or (any each in directives { is_chain_start(each, part) or each.unsafe.has(part) })
      or any assembly in assemblies { assembly.installed.has(part) }
  }

  claim if succeeds {
    every each in directives {
      every part: Text {
        if is_chain_start(each, part) or each.unsafe.has(part) { ask(part, _) returned _ }
      }
    }
  }

  // Each status is exactly right for the replacements and the restrictions that the lookup gave.
  claim if succeeds {
    any Replacements.read(starts, _) returned replacements {
      are_chain_starts(directives, starts)
        and are_answers(replacements, starts)
        and every i in 0..assemblies.size {
          are_right_statuses(replacements, directives, assemblies[i], result[i].directives)
        }
    }
  }

  claim if succeeds {
    any read_restrictions(_, _, _) returned restrictions {
      every i in 0..assemblies.size {
        are_forbidden_pairs(restrictions, assemblies[i].installed, result[i].forbidden_pairs)
          and every part in assemblies[i].installed {
            restrictions.has(part) and was_restricted(part, restrictions[part])
          }
      }
    }
  }

  claim if fails Cycle { parts } {
    any chain_starts(_) returned starts {
      are_chain_starts(directives, starts) and was_listed_as_cycle(starts, parts)
    }
  }

  // The harm to rule out is a directive that's overlooked, or an unsafe assembly that passes. These
  // go by the lookup's own answers.
  claim if succeeds {
    every i in 0..assemblies.size {
      every j, each in directives {
        if was_covered(each, assemblies[i].installed) {
          result[i].directives[j].assessment is not none
        }
      }
    }
  }

  claim if succeeds {
    every i in 0..assemblies.size {
      if result[i].is_compliant() {
        mixes_safely(assemblies[i].installed) and every j, each in directives {
          if result[i].directives[j].assessment is some(found) {
            (every part in assemblies[i].installed { not each.unsafe.has(part) })
              and (has_an_option(each, assemblies[i].installed, found)
                or has_approval(assemblies[i], each))
          }
        }
      }
    }
  }

  // Nor may an approval pass for the parts themselves, or count for another assembly or directive.
  claim if succeeds {
    every i in 0..assemblies.size {
      every j, each in directives { is_earned(each, assemblies[i], result[i].directives[j]) }
    }
  }

  if first_invalid(directives) is some(invalid) { fail invalid }

  starts = chain_starts(directives)
  replacements = Replacements.read(starts, lookup)

  // The unsafe parts are asked about too, so that a strict lookup catches a mistyped one.
  parts = installed_or_unsafe_parts(assemblies, directives)
  restrictions = read_restrictions(parts, replacements.entries, lookup)

  index = Index(starts, replacements)
  judges = directives.map(each => Judge(each))
  var statuses = List<Status>()
  for done, assembly in assemblies {
    invariant statuses.size == done
    invariant every i in 0..done { statuses[i].assembly == assemblies[i].name }
    invariant every i in 0..done {
      are_right_statuses(index.source, directives, assemblies[i], statuses[i].directives)
    }

    invariant every i in 0..done {
      are_forbidden_pairs(restrictions, assemblies[i].installed, statuses[i].forbidden_pairs)
    }

    installed = Groups(assembly.installed)
    held = Holdings(index, installed)
    statuses.push(Status {
      assembly: assembly.name,
      directives: judge_all(judges, held, assembly.approvals),
      forbidden_pairs: forbidden_pairs(restrictions, installed),
    })
  }

  // The steps that the lookup listed are the ones that were followed.
  prove every older: Text {
    every newer: Text {
      if replacements.entries.has(older) {
        was_listed(older, newer) == is_step(replacements, older, newer)
      }
    }
  }

  prove every i in 0..assemblies.size {
    every j, each in directives {
      every route: List<Text> {
        if was_listed_as_route(route)
            and each.applies_to.has(route[0])
            and assemblies[i].installed.has(route[route.size - 1]) {
          statuses[i].directives[j].assessment is not none
        }
      }
    }
  } by {
    route_is_chain(replacements, route)
    chain_makes_it_apply(
      replacements,
      each,
      assemblies[i].installed,
      assemblies[i].approvals,
      statuses[i].directives[j],
      route,
    )
  }

  prove every i in 0..assemblies.size {
    every j, each in directives {
      if statuses[i].directives[j].verdict() is not :not_met
          and statuses[i].directives[j].assessment is not none {
        (every part in assemblies[i].installed { not each.unsafe.has(part) })
          and is_earned(each, assemblies[i], statuses[i].directives[j])
      }
    }
  } by {
    passing_leaves_nothing_unsafe(
      replacements,
      each,
      assemblies[i].installed,
      assemblies[i].approvals,
      statuses[i].directives[j],
    )
    if statuses[i].directives[j].verdict() is :met
        and statuses[i].directives[j].assessment is some(met)
        and met.option is some(shown) {
      prove are_sound(
        replacements,
        each.options[shown],
        assemblies[i].installed,
        each.unsafe,
        met.findings,
      )
      prove every finding in met.findings { finding is :met(_) }
      prove has_every_part(each.options[shown], assemblies[i].installed, met.findings)
    }
  }

  statuses
}

fn judge_all(judges: [Judge], held: Holdings, approvals: [Approval]) -> List<DirectiveStatus> {
  proved require every judge in judges { is_indexed(judge.directive, held.index) }
  claim result.size == judges.size and every i, judge in judges {
    is_right_status(held.index.source, judge.directive, held.installed.parts, approvals, result[i])
  }

  judges.map(judge => judge.status(held, approvals))
}

fn installed_or_unsafe_parts(assemblies: [Assembly], directives: [Directive]) -> Set<Text> {
  claim every part: Text {
    result.has(part)
      == ((any assembly in assemblies { assembly.installed.has(part) })
        or any each in directives { each.unsafe.has(part) })
  }

  var parts = installed_parts(assemblies)
  for each in directives { parts.extend(each.unsafe) }
  parts
}

fn installed_parts(assemblies: [Assembly]) -> Set<Text> {
  claim every assembly in assemblies {
    every part in assembly.installed { result.has(part) }
  }

  claim every part in result {
    any assembly in assemblies { assembly.installed.has(part) }
  }

  var parts = Set<Text>()
  for assembly in assemblies { parts.extend(assembly.installed) }
  parts
}

// Each required part has an entry, as do all that it leads to, and each is what the lookup gave.
spec fn are_answers(replacements: Replacements, required: [Text]) -> Bool {
  (every part in required { replacements.entries.has(part) })
    and every part, entry in replacements.entries { was_answer(part, entry) }
}

spec fn are_right_statuses(
  replacements: Replacements,
  directives: [Directive],
  assembly: Assembly,
  statuses: [DirectiveStatus],
) -> Bool {
  statuses.size == directives.size and every i, each in directives {
    is_right_status(replacements, each, assembly.installed, assembly.approvals, statuses[i])
  }
}

// The directive is for every assembly, or steps that the lookup listed lead from a part that it
// applies to, to an installed one. There may be no steps at all.
spec fn was_covered(each: Directive, installed: [Text]) -> Bool {
  each.applies_to.size == 0 or any route: List<Text> {
    was_listed_as_route(route)
      and each.applies_to.has(route[0])
      and installed.has(route[route.size - 1])
  }
}

// A directive that's shown as met has its parts, and one that's shown as approved has its approval,
// and a reference that an auditor can look up.
spec fn is_earned(each: Directive, assembly: Assembly, shown: DirectiveStatus) -> Bool {
  match shown.verdict() {
    :met => shown.assessment is some(found) and has_an_option(each, assembly.installed, found)
    :approved => has_approval(assembly, each)
      and shown.approved_by is some(reference)
      and not reference.is_blank()
    :not_met | :not_applicable => true
  }
}

spec fn has_approval(assembly: Assembly, each: Directive) -> Bool {
  any carried in assembly.approvals {
    carried.directive == each.name and not carried.reference.is_blank()
  }
}

// The option that's shown requires something, and the assembly has all of it. A directive with no
// options has to ask for a part to come off instead.
spec fn has_an_option(each: Directive, installed: [Text], found: Assessment) -> Bool {
  (each.options.size == 0 and each.unsafe.size > 0)
    or (found.option is some(shown)
      and shown < each.options.size
      and each.options[shown].size > 0
      and has_every_part(each.options[shown], installed, found.findings))
}

// Each required part leads to an installed part of its own, by steps that the lookup listed.
spec fn has_every_part(required: [Text], installed: [Text], findings: [Finding]) -> Bool {
  findings.size == required.size
    and count_no_part_twice(findings)
    and every i, finding in findings {
      finding is :met(Chain { parts, position })
        and parts.size > 0
        and position < installed.size
        and parts[0] == required[i]
        and parts[parts.size - 1] == installed[position]
        and every step in 1..parts.size { was_listed(parts[step - 1], parts[step]) }
    }
}

// The lookup was asked about each installed part, and none of its answers about one named another
// as incompatible.
spec fn mixes_safely(installed: [Text]) -> Bool {
  every i in 0..installed.size {
    ask(installed[i], _) returned _ and every ask(part, _) returned entry {
      if part == installed[i] {
        every j in 0..installed.size { j == i or not entry.incompatible_with.has(installed[j]) }
      }
    }
  }
}
