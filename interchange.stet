// Decides whether the parts installed on aircraft assemblies satisfy airworthiness directives,
// even when newer part numbers have superseded the ones that they name.
//
// The words that the two calls' claims use are defined in rules/promises.stet.

pub module

must be proved
must only panic explicitly
must terminate

import ./rules/approval
import ./rules/catalog { ask }
import ./rules/directive { chain_starts }
import ./rules/fleet { installed_or_unsafe_parts, installed_parts, reports_for, statuses_for }
import ./rules/index { Index }
import ./rules/lemmas {
  are_listed_restrictions, are_listed_steps, follows_entries, passing_leaves_nothing_unsafe,
  routes_make_directives_apply,
}
import ./rules/mixing { read_restrictions }
import ./rules/promises {
  are_right_pairs, are_right_reports, are_right_statuses, is_earned, is_in_a_directive,
  is_installed, is_safe_report, is_safe_status, overlooks_nothing, was_cycle_from_a_directive,
}
import ./rules/refusal { first_invalid, is_first_invalid, is_valid }
import ./rules/replacements {
  Replacements, was_a_replacement, was_listed_as_cycle, was_listed_as_route,
}
import ./rules/report
import ./rules/status

// Don't move a public type to another file. Stet knows a saved type by where it's declared, so a
// caller who has saved one would no longer compile.
pub type Entry = catalog.Entry
pub type Report = report.Report
pub type Finding = report.Finding
pub type Chain = report.Chain
pub type ForbiddenPair = mixing.ForbiddenPair
pub type Cycle = replacements.Cycle
pub type Directive = directive.Directive
pub type InvalidDirective = refusal.InvalidDirective
pub type Approval = approval.Approval
pub type Status = status.Status
pub type DirectiveStatus = status.DirectiveStatus
pub type Verdict = status.Verdict
pub type Assessment = status.Assessment
pub type UnsafePart = status.UnsafePart

// `installed` has a part number for each part, so a number is repeated if there are several.
// Only `check_directives` looks at `approvals`.
pub data Assembly { name: Text, installed: List<Text>, approvals: List<Approval> = [] }

// Returns a status for each assembly, in order. Each directive is judged alone, so one installed
// part may serve several. An assembly's approval for a directive excuses its missing parts, unless
// one of its unsafe parts is installed.
//
// It fails with an `InvalidDirective`, before `lookup` is asked anything, if a directive has an
// empty option, or has no options and no unsafe parts. It also fails if `lookup` fails, or if the
// replacements of a part under `applies_to` or in any option lead into a cycle. A directive can
// fail the call even if it applies to nothing.
pub fn check_directives<E>(
  directives: [Directive],
  assemblies: [Assembly],
  lookup: readonly fn(Str) -> Entry fails E,
) -> List<Status> fails InvalidDirective | Cycle | E {
  // Each status is exactly right for the replacements and the restrictions that the lookup gave.
  claim if succeeds {
    result.size == assemblies.size
      and every i in 0..result.size { result[i].assembly == assemblies[i].name }
  }

  claim if succeeds { are_right_statuses(directives, assemblies, result) }
  claim if succeeds {
    every i, each in assemblies { are_right_pairs(each.installed, result[i].forbidden_pairs) }
  }

  // The harm to rule out is a directive that's overlooked, or an unsafe assembly that passes.
  claim if succeeds {
    every i, each in assemblies { overlooks_nothing(directives, each, result[i]) }
  }

  claim if succeeds {
    every i, each in assemblies { is_safe_status(directives, each, result[i]) }
  }

  // Nor may an approval pass for the parts themselves, or count for another assembly or directive.
  claim if succeeds {
    every i, assembly in assemblies {
      every j, each in directives { is_earned(each, assembly, result[i].directives[j]) }
    }
  }

  // A call is refused exactly when a directive isn't valid, and then the lookup is asked nothing.
  claim (fails InvalidDirective) == any each in directives { not is_valid(each) }
  claim if fails InvalidDirective(found) {
    is_first_invalid(directives, found) and ask never called
  }

  claim if fails Cycle { parts } { was_cycle_from_a_directive(directives, parts) }

  // No part is asked about twice, none is made up, and none that a directive names is left out.
  claim before ask(part, _) { ask(part, _) never called }
  claim before ask(part, _) {
    is_in_a_directive(directives, part) or is_installed(assemblies, part) or was_a_replacement(part)
  }

  claim if succeeds {
    every part: Text {
      if is_in_a_directive(directives, part) { ask(part, _) returned _ }
    }
  }

  if first_invalid(directives) is some(invalid) { fail invalid }

  starts = chain_starts(directives)
  replacements = Replacements.read(starts, lookup)

  // The unsafe parts are asked about too, so that a strict lookup catches a mistyped one.
  parts = installed_or_unsafe_parts(assemblies, directives)
  restrictions = read_restrictions(parts, replacements.entries, lookup)
  statuses = statuses_for(assemblies, directives, Index(starts, replacements), restrictions)

  // A lemma can't ask about the lookup's calls, so the first three steps tie those to the data.
  proof {
    prove are_listed_restrictions(parts, restrictions)
    prove are_listed_steps(replacements)
    prove every route: List<Text> {
      if was_listed_as_route(route) { follows_entries(replacements, route) }
    }

    routes_make_directives_apply(replacements, directives, assemblies, statuses)
    passing_leaves_nothing_unsafe(replacements, directives, assemblies, statuses)
  }

  statuses
}

// Returns a report for each assembly, in order. Each required part needs an installed part of its
// own, which is either that part or one that a chain of replacements leads to.
//
// It fails if the replacements of a required part lead into a cycle, or if `lookup` fails.
pub fn check<E>(
  required: [Text],
  assemblies: [Assembly],
  lookup: readonly fn(Str) -> Entry fails E,
) -> List<Report> fails Cycle | E {
  // Each report is exactly right for the replacements and the restrictions that the lookup gave.
  claim if succeeds {
    result.size == assemblies.size
      and every i in 0..result.size { result[i].assembly == assemblies[i].name }
  }

  claim if succeeds { are_right_reports(required, assemblies, result) }
  claim if succeeds {
    every i, each in assemblies { are_right_pairs(each.installed, result[i].forbidden_pairs) }
  }

  // The harm to rule out is an unsafe assembly that passes.
  claim if succeeds {
    every i, each in assemblies { is_safe_report(required, each.installed, result[i]) }
  }

  claim if fails Cycle { parts } { was_listed_as_cycle(required, parts) }

  // No part is asked about twice, so the answers can't contradict each other, and no cycle is
  // followed. No part is made up either, so the questions run out when the catalog's parts do.
  claim before ask(part, _) { ask(part, _) never called }
  claim before ask(part, _) {
    required.has(part) or is_installed(assemblies, part) or was_a_replacement(part)
  }

  replacements = Replacements.read(required, lookup)
  restrictions = read_restrictions(installed_parts(assemblies), replacements.entries, lookup)
  reports_for(assemblies, required, Index(required, replacements), restrictions)
}
