// The steps that the proof of `check_directives` needs. Nothing here is part of a promise.

import ./approval { Approval }
import ./chains { is_chain }
import ./directive { Directive }
import ./finding { Chain }
import ./judge { is_right_status }
import ./replacements { Replacements }
import ./scope { covers }
import ./status { DirectiveStatus }

// A directive applies if any chain leads from one of its parts to an installed one.
pub proof fn chain_makes_it_apply(
  replacements: Replacements,
  directive: Directive,
  installed: [Text],
  approvals: [Approval],
  status: DirectiveStatus,
  parts: List<Text>,
) {
  require is_right_status(replacements, directive, installed, approvals, status)
  require parts.size > 0 and is_chain(replacements, parts, parts[0], parts[parts.size - 1])
  require directive.applies_to.has(parts[0]) and installed.has(parts[parts.size - 1])
  claim status.assessment is not none

  if installed.find(parts[parts.size - 1]) is some(position) {
    prove covers(replacements, directive.applies_to, installed, Chain { parts, position })
  }
}

// A directive that's met or approved has no unsafe part installed, and one that's met has a chain
// for each part of its option.
pub proof fn passing_leaves_nothing_unsafe(
  replacements: Replacements,
  directive: Directive,
  installed: [Text],
  approvals: [Approval],
  status: DirectiveStatus,
) {
  require is_right_status(replacements, directive, installed, approvals, status)
  require status.verdict() is not :not_met
  claim if status.assessment is some(found) {
    (every part in installed { not directive.unsafe.has(part) })
      and (status.verdict() is :approved or every finding in found.findings { finding is :met(_) })
  }
}
