// Judges one assembly by one directive, by putting its scope, options, unsafe parts and approval
// together.

import ./approval { Approval, approved_by, is_right_reference }
import ./directive { Directive }
import ./groups { Groups }
import ./index { Holdings, Index }
import ./options { Options, is_best_option }
import ./replacements { Replacements }
import ./scope { is_shortest_cover, shortest_chain }
import ./status { Assessment, DirectiveStatus }
import ./unsafe_parts {
  are_unsafe_parts, is_right_needs_replacement, needs_replacement, unsafe_parts,
}

// Says that a status is right for this directive, on an assembly with these parts and approvals.
pub spec fn is_right_status(
  replacements: Replacements,
  directive: Directive,
  installed: [Text],
  approvals: [Approval],
  status: DirectiveStatus,
) -> Bool {
  status.name == directive.name
    and is_right_assessment(replacements, directive, installed, status.assessment)
    and is_right_reference(approvals, directive.name, status.assessment, status.approved_by)
}

spec fn is_right_assessment(
  replacements: Replacements,
  directive: Directive,
  installed: [Text],
  assessment: Assessment?,
) -> Bool {
  if assessment is some(found) {
    is_shortest_cover(replacements, directive.applies_to, installed, found.applies)
      and (found.applies is none) == (directive.applies_to.size == 0)
      and found.option_count == directive.options.size
      and is_best_option(
        replacements, directive.options, installed, directive.unsafe, found.option, found.findings,
      )
      and is_right_needs_replacement(directive.unsafe, found.findings, found.needs_replacement)
      and are_unsafe_parts(directive.unsafe, installed, found.unsafe_parts)
  } else {
    directive.applies_to.size > 0
      and is_shortest_cover(replacements, directive.applies_to, installed, none)
  }
}

// A directive with its parts grouped by number, which is done once for the whole fleet.
pub type Judge { pub readonly directive: Directive, unsafe: Groups, options: Options }
  claim @unsafe.parts == @directive.unsafe, @options.lists == @directive.options

pub fn Judge.new(directive: Directive) -> Judge {
  claim identical(result.directive, directive)

  Judge { directive, unsafe: Groups(directive.unsafe), options: Options(directive.options) }
}

pub spec fn is_indexed(directive: Directive, index: Index) -> Bool {
  index.has_all(directive.applies_to)
    and every option in directive.options { index.has_all(option) }
}

pub fn Judge.status(self, held: Holdings, approvals: [Approval]) -> DirectiveStatus {
  proved require is_indexed(@directive, held.index)
  claim is_right_status(held.index.source, @directive, held.installed.parts, approvals, result)

  assessment = @assess(held)
  reference = approved_by(approvals, @directive.name, assessment)
  DirectiveStatus { name: @directive.name, assessment, approved_by: reference }
}

fn Judge.assess(self, held: Holdings) -> Assessment? {
  proved require is_indexed(@directive, held.index)
  claim is_right_assessment(held.index.source, @directive, held.installed.parts, result)

  applies = shortest_chain(held, @directive.applies_to)
  if applies is none and not @directive.applies_to.is_empty() { return none }

  (option, findings) = @options.best(held, @unsafe)
  Assessment {
    applies,
    option,
    option_count: @directive.options.size,
    findings,
    needs_replacement: needs_replacement(@unsafe, findings),
    unsafe_parts: unsafe_parts(@unsafe, held.installed),
  }
}
