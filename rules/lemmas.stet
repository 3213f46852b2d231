// The steps that the proof of `check_directives` needs. Nothing here is part of a promise.

import ../interchange { Assembly }
import ./chains { is_chain, is_step, route_is_chain }
import ./directive { Directive }
import ./fleet { are_judged }
import ./mixing { Restrictions, was_restricted }
import ./replacements { Replacements, was_listed }
import ./report { Chain, Finding }
import ./requirements { count_no_part_twice }
import ./scope { covers }
import ./status { DirectiveStatus, Status }

// The steps that the lookup listed are the ones that were followed.
pub spec fn are_listed_steps(replacements: Replacements) -> Bool {
  every older: Text {
    every newer: Text {
      if replacements.entries.has(older) {
        was_listed(older, newer) == is_step(replacements, older, newer)
      }
    }
  }
}

// Each of these parts has the restrictions that the lookup listed for it.
pub spec fn are_listed_restrictions(parts: Set<Text>, restrictions: Restrictions) -> Bool {
  every part in parts {
    restrictions.has(part) and was_restricted(part, restrictions[part])
  }
}

// Each step from a part that has an entry is in that entry.
pub spec fn follows_entries(replacements: Replacements, route: [Text]) -> Bool {
  route.size > 0 and every i in 1..route.size {
    if replacements.entries.has(route[i - 1]) { is_step(replacements, route[i - 1], route[i]) }
  }
}

// A directive applies if any route leads from one of its parts to an installed one.
pub proof fn routes_make_directives_apply(
  replacements: Replacements,
  directives: [Directive],
  assemblies: [Assembly],
  statuses: [Status],
) {
  require are_judged(replacements, directives, assemblies, statuses)
  require every each in directives {
    every part in each.applies_to { replacements.entries.has(part) }
  }

  claim every i, assembly in assemblies {
    every j, each in directives {
      every route: List<Text> {
        if follows_entries(replacements, route)
            and each.applies_to.has(route[0])
            and assembly.installed.has(route[route.size - 1]) {
          statuses[i].directives[j].assessment is not none
        }
      }
    }
  } by {
    route_is_chain(replacements, route)
    if assembly.installed.find(route[route.size - 1]) is some(position) {
      prove covers(replacements, each.applies_to, assembly.installed, Chain {
        parts: route,
        position,
      })
    }
  }
}

// A directive that's met or approved has no unsafe part installed, and one that's met has a chain
// for each part of its option.
pub proof fn passing_leaves_nothing_unsafe(
  replacements: Replacements,
  directives: [Directive],
  assemblies: [Assembly],
  statuses: [Status],
) {
  require are_judged(replacements, directives, assemblies, statuses)
  claim every i, assembly in assemblies {
    every j, each in directives {
      leaves_nothing_unsafe(replacements, each, assembly.installed, statuses[i].directives[j])
    }
  }
}

spec fn leaves_nothing_unsafe(
  replacements: Replacements,
  directive: Directive,
  installed: [Text],
  status: DirectiveStatus,
) -> Bool {
  if status.verdict() is not :not_met and status.assessment is some(found) {
    (every part in installed { not directive.unsafe.has(part) })
      and if status.verdict() is :met and directive.options.size > 0 {
        found.option is some(shown)
          and shown < directive.options.size
          and has_every_chain(replacements, directive.options[shown], installed, found.findings)
      }
  }
}

spec fn has_every_chain(
  replacements: Replacements,
  required: [Text],
  installed: [Text],
  findings: [Finding],
) -> Bool {
  findings.size == required.size
    and count_no_part_twice(findings)
    and every i, finding in findings {
      finding is :met(Chain { parts, position })
        and position < installed.size
        and is_chain(replacements, parts, required[i], installed[position])
    }
}
