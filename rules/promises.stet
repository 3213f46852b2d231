// Defines the words in which the two calls make their claims. Editing one changes what's promised.

import ../interchange { Assembly }
import ./catalog { ask, was_answer }
import ./directive { Directive, are_chain_starts, chain_starts, is_chain_start }
import ./fleet { are_judged }
import ./mixing { ForbiddenPair, are_forbidden_pairs, read_restrictions, was_restricted }
import ./replacements { Replacements, was_listed, was_listed_as_cycle, was_listed_as_route }
import ./report { Chain, Finding, Report }
import ./requirements { are_right_findings, count_no_part_twice }
import ./status { Assessment, DirectiveStatus, Status }

// Each directive's status is right for the replacements that the lookup gave.
pub spec fn are_right_statuses(
  directives: [Directive],
  assemblies: [Assembly],
  statuses: [Status],
) -> Bool {
  any Replacements.read(starts, _) returned replacements {
    are_chain_starts(directives, starts)
      and are_answers(replacements, starts)
      and are_judged(replacements, directives, assemblies, statuses)
  }
}

// Each report's findings are right for the replacements that the lookup gave.
pub spec fn are_right_reports(required: [Text], assemblies: [Assembly], reports: [Report]) -> Bool {
  reports.size == assemblies.size
    and any Replacements.read(_, _) returned replacements {
      are_answers(replacements, required) and every i, assembly in assemblies {
        are_right_findings(
          replacements,
          required,
          assembly.installed,
          unsafe: [],
          findings: reports[i].findings,
        )
      }
    }
}

// Each start has an entry, as do all that it leads to, and each is what the lookup gave.
spec fn are_answers(replacements: Replacements, starts: [Text]) -> Bool {
  (every part in starts { replacements.entries.has(part) })
    and every part, entry in replacements.entries { was_answer(part, entry) }
}

// An assembly's forbidden pairs are right for the restrictions that the lookup gave.
pub spec fn are_right_pairs(installed: [Text], pairs: [ForbiddenPair]) -> Bool {
  any read_restrictions(_, _, _) returned restrictions {
    are_forbidden_pairs(restrictions, installed, pairs) and every part in installed {
      restrictions.has(part) and was_restricted(part, restrictions[part])
    }
  }
}

// The lookup's answers lead round these parts, and to them from one that's under `applies_to` or in
// an option.
pub spec fn was_cycle_from_a_directive(directives: [Directive], parts: [Text]) -> Bool {
  any chain_starts(_) returned starts {
    are_chain_starts(directives, starts) and was_listed_as_cycle(starts, parts)
  }
}

pub spec fn is_in_a_directive(directives: [Directive], part: Str) -> Bool {
  any each in directives { is_chain_start(each, part) or each.unsafe.has(part) }
}

pub spec fn is_installed(assemblies: [Assembly], part: Str) -> Bool {
  any assembly in assemblies { assembly.installed.has(part) }
}

// The rest are about harm. They go by the lookup's own answers, and not by the definitions above,
// so that a slip in one of those can't hide here too.

// A directive that covers the assembly isn't called not applicable.
pub spec fn overlooks_nothing(directives: [Directive], assembly: Assembly, status: Status) -> Bool {
  status.directives.size == directives.size and every j, each in directives {
    if was_covered(each, assembly.installed) { status.directives[j].assessment is not none }
  }
}

// A compliant assembly mixes safely. For each directive that applies, it has no unsafe part, and it
// has either an option's parts or an approval.
pub spec fn is_safe_status(directives: [Directive], assembly: Assembly, status: Status) -> Bool {
  status.directives.size == directives.size
    and if status.is_compliant() {
      mixes_safely(assembly.installed) and every j, each in directives {
        if status.directives[j].assessment is some(found) {
          (every part in assembly.installed { not each.unsafe.has(part) })
            and (has_an_option(each, assembly.installed, found) or has_approval(assembly, each))
        }
      }
    }
}

// A compliant assembly has every required part, and mixes safely.
pub spec fn is_safe_report(required: [Text], installed: [Text], report: Report) -> Bool {
  if report.is_compliant() {
    has_every_part(required, installed, report.findings) and mixes_safely(installed)
  }
}

// The directive is for every assembly, or steps that the lookup listed lead from a part that it
// applies to, to an installed one. There may be no steps at all.
spec fn was_covered(each: Directive, installed: [Text]) -> Bool {
  each.applies_to.size == 0 or any route: List<Text> {
    was_listed_as_route(route)
      and each.applies_to.has(route[0])
      and installed.has(route[route.size - 1])
  }
}

// A directive that's shown as met has its parts, and one that's shown as approved has its approval,
// and a reference that an auditor can look up.
pub spec fn is_earned(each: Directive, assembly: Assembly, shown: DirectiveStatus) -> Bool {
  match shown.verdict() {
    :met => shown.assessment is some(found) and has_an_option(each, assembly.installed, found)
    :approved => has_approval(assembly, each)
      and shown.approved_by is some(reference)
      and not reference.is_blank()
    :not_met | :not_applicable => true
  }
}

spec fn has_approval(assembly: Assembly, each: Directive) -> Bool {
  any carried in assembly.approvals {
    carried.directive == each.name and not carried.reference.is_blank()
  }
}

// The option that's shown requires something, and the assembly has all of it. A directive with no
// options has to ask for a part to come off instead.
spec fn has_an_option(each: Directive, installed: [Text], found: Assessment) -> Bool {
  (each.options.size == 0 and each.unsafe.size > 0)
    or (found.option is some(shown)
      and shown < each.options.size
      and each.options[shown].size > 0
      and has_every_part(each.options[shown], installed, found.findings))
}

// Each required part leads to an installed part of its own, by steps that the lookup listed.
spec fn has_every_part(required: [Text], installed: [Text], findings: [Finding]) -> Bool {
  findings.size == required.size
    and count_no_part_twice(findings)
    and every i, finding in findings {
      finding is :met(Chain { parts, position })
        and parts.size > 0
        and position < installed.size
        and parts[0] == required[i]
        and parts[parts.size - 1] == installed[position]
        and every step in 1..parts.size { was_listed(parts[step - 1], parts[step]) }
    }
}

// The lookup was asked about each installed part, and none of its answers about one named another
// as incompatible.
spec fn mixes_safely(installed: [Text]) -> Bool {
  every i in 0..installed.size {
    ask(installed[i], _) returned _ and every ask(part, _) returned entry {
      if part == installed[i] {
        every j in 0..installed.size { j == i or not entry.incompatible_with.has(installed[j]) }
      }
    }
  }
}
