// Judges one assembly by a whole directive: whether it applies, its options and its unsafe parts.

import ./approval { Approval, approved_by, is_right_reference }
import ./chains { is_chain }
import ./finding { Chain, Finding }
import ./groups { Groups }
import ./index { Holdings, Index }
import ./replacements { Replacements }
import ./requirements {
  are_complete, are_sound, count_no_part_twice, findings_for, miss_fewest, partly_satisfy,
}
import ./scope { covers, is_shortest_cover, shortest_chain }
import ./status { Assessment, DirectiveStatus, UnsafePart }

pub data Directive {
  name: Text,
  // It applies to an assembly that holds one of these parts, or a replacement for one. With no
  // parts here, it applies to every assembly.
  applies_to: List<Text> = [],
  // Just these exact numbers must come off. They meet none of this directive's requirements.
  unsafe: List<Text> = [],
  // Each is a list of required parts, and any one of them will do. None may be empty. There may be
  // no options only if there are unsafe parts.
  options: List<List<Text>> = [],
}

pub spec fn is_chain_start(directive: Directive, part: Str) -> Bool {
  directive.applies_to.has(part) or any option in directive.options { option.has(part) }
}

pub spec fn are_chain_starts(directives: [Directive], parts: [Text]) -> Bool {
  every part: Text {
    parts.has(part) == any directive in directives { is_chain_start(directive, part) }
  }
}

// The parts whose replacements have to be read. Being unsafe doesn't make a part one of them.
pub fn chain_starts(directives: [Directive]) -> List<Text> {
  claim are_chain_starts(directives, result)

  var parts = List<Text>()
  for directive in directives {
    parts.extend(directive.applies_to)
    for option in directive.options { parts.extend(option) }
  }

  parts
}

// Says that a status is right for this directive, on an assembly with these parts and approvals.
pub spec fn is_right_status(
  replacements: Replacements,
  directive: Directive,
  installed: [Text],
  approvals: [Approval],
  status: DirectiveStatus,
) -> Bool {
  status.name == directive.name
    and is_right_assessment(replacements, directive, installed, status.assessment)
    and is_right_reference(approvals, directive.name, status.assessment, status.approved_by)
}

spec fn is_right_assessment(
  replacements: Replacements,
  directive: Directive,
  installed: [Text],
  assessment: Assessment?,
) -> Bool {
  if assessment is some(found) {
    is_shortest_cover(replacements, directive.applies_to, installed, found.applies)
      and (found.applies is none) == (directive.applies_to.size == 0)
      and found.option_count == directive.options.size
      and is_best_option(replacements, directive, installed, found.option, found.findings)
      and need_replacement(directive.unsafe, found.findings, found.needs_replacement)
      and are_unsafe_parts(directive.unsafe, installed, found.unsafe_parts)
  } else {
    directive.applies_to.size > 0
      and is_shortest_cover(replacements, directive.applies_to, installed, none)
  }
}

// The findings are right for the option that's shown. However the parts were shared out, a later
// option would have as many missing, and an earlier one would have more.
spec fn is_best_option(
  replacements: Replacements,
  directive: Directive,
  installed: [Text],
  option: Size?,
  findings: [Finding],
) -> Bool {
  if option is some(best) {
    best < directive.options.size
      and are_right_findings(
        replacements,
        directive.options[best],
        installed,
        directive.unsafe,
        findings,
      )
      and every i, other in directive.options {
        misses_at_least(
          replacements,
          other,
          installed,
          directive.unsafe,
          missing(findings) + if i < best { 1 } else { 0 },
        )
      }
  } else {
    directive.options.size == 0 and findings.size == 0
  }
}

spec fn are_right_findings(
  replacements: Replacements,
  required: [Text],
  installed: [Text],
  unsafe: [Text],
  findings: [Finding],
) -> Bool {
  are_sound(replacements, required, installed, unsafe, findings)
    and count_no_part_twice(findings)
    and are_complete(replacements, required, installed, unsafe, findings)
    and miss_fewest(replacements, required, installed, unsafe, findings)
}

spec fn missing(findings: [Finding]) -> Int {
  findings.size - findings.count(finding => finding is :met(_))
}

spec fn misses_at_least(
  replacements: Replacements,
  required: [Text],
  installed: [Text],
  unsafe: [Text],
  count: Int,
) -> Bool {
  every chains: List<Chain?> {
    if partly_satisfy(replacements, required, installed, unsafe, chains) {
      count <= required.size - chains.count(chain => chain is not none)
    }
  }
}

// Says that these are just the missing numbers that are unsafe.
spec fn need_replacement(unsafe: [Text], findings: [Finding], parts: [Text]) -> Bool {
  every part: Text {
    parts.has(part) == (findings.has(:missing(part)) and unsafe.has(part))
  }
}

// Says that these are just the unsafe numbers that are installed, each once, with all its copies.
spec fn are_unsafe_parts(unsafe: [Text], installed: [Text], found: [UnsafePart]) -> Bool {
  (every each in found { unsafe.has(each.part) and has_every_copy(installed, each) })
    and (every i in 0..found.size {
      every j in 0..i { found[i].part != found[j].part }
    })
    and every part in installed {
      if unsafe.has(part) {
        any each in found { each.part == part }
      }
    }
}

spec fn has_every_copy(installed: [Text], found: UnsafePart) -> Bool {
  found.positions.size > 0
    and (every i, position in found.positions {
      position < installed.size
        and installed[position] == found.part
        and every j in 0..i { found.positions[j] < position }
    })
    and every position, part in installed {
      if part == found.part { found.positions.has(Size(position)) }
    }
}

// A directive with its parts grouped by number, which is done once for the whole fleet.
pub type Judge { pub readonly directive: Directive, unsafe: Groups, options: List<Groups> }
  claim @unsafe.parts == @directive.unsafe
  claim @options.size == @directive.options.size
    and every i, option in @options { option.parts == @directive.options[i] }

pub fn Judge.new(directive: Directive) -> Judge {
  claim identical(result.directive, directive)

  options = directive.options.map(option => Groups(option))
  Judge { directive, unsafe: Groups(directive.unsafe), options }
}

pub spec fn is_indexed(directive: Directive, index: Index) -> Bool {
  index.has_all(directive.applies_to)
    and every option in directive.options { index.has_all(option) }
}

pub fn Judge.status(self, held: Holdings, approvals: [Approval]) -> DirectiveStatus {
  proved require is_indexed(@directive, held.index)
  claim is_right_status(held.index.source, @directive, held.installed.parts, approvals, result)

  assessment = @assess(held)
  reference = approved_by(approvals, @directive.name, assessment)
  DirectiveStatus { name: @directive.name, assessment, approved_by: reference }
}

fn Judge.assess(self, held: Holdings) -> Assessment? {
  proved require is_indexed(@directive, held.index)
  claim is_right_assessment(held.index.source, @directive, held.installed.parts, result)

  applies = shortest_chain(held, @directive.applies_to)
  if applies is none and not @directive.applies_to.is_empty() { return none }

  (option, findings) = @best_option(held)
  needs_replacement = missing_and_unsafe(findings, @unsafe)
  Assessment {
    applies,
    option,
    option_count: @options.size,
    findings,
    needs_replacement,
    unsafe_parts: unsafe_parts(@unsafe, held.installed),
  }
}

// Returns the option with the fewest missing parts, the earliest in a tie, and its findings.
fn Judge.best_option(self, held: Holdings) -> (Size?, List<Finding>) {
  spec source = held.index.source
  spec installed = held.installed.parts

  proved require is_indexed(@directive, held.index)
  claim is_best_option(source, @directive, installed, result.0, result.1)

  var best: Size? = none, best_findings = List<Finding>()
  for option, required in @options {
    invariant if best is some(at) {
      at < option
        and are_right_findings(
          source,
          @directive.options[at],
          installed,
          @directive.unsafe,
          best_findings,
        )
        and every i in 0..option {
          misses_at_least(
            source,
            @directive.options[i],
            installed,
            @directive.unsafe,
            missing(best_findings) + if i < at { 1 } else { 0 },
          )
        }
    } else {
      option == 0 and best_findings.size == 0
    }

    findings = findings_for(held, required, @unsafe)
    if best is none or missing_count(findings) < missing_count(best_findings) {
      best = option
      best_findings = findings
    }
  }

  (best, best_findings)
}

fn missing_count(findings: [Finding]) -> Int {
  claim result == missing(findings)

  findings.count(finding => finding is :missing(_))
}

fn missing_and_unsafe(findings: [Finding], unsafe: Groups) -> List<Text> {
  claim need_replacement(unsafe.parts, findings, result)

  findings.filter_map(finding => if finding is :missing(part) and unsafe.has(part) {
    part
  } else {
    none
  })
}

fn unsafe_parts(unsafe: Groups, installed: Groups) -> List<UnsafePart> {
  claim are_unsafe_parts(unsafe.parts, installed.parts, result)

  var found = List<UnsafePart>()
  for part, _ in unsafe.members {
    invariant every each in found {
      unsafe.parts.has(each.part)
        and has_every_copy(installed.parts, each)
        and not _rest.has(each.part)
    }

    invariant every i in 0..found.size {
      every j in 0..i { found[i].part != found[j].part }
    }

    invariant every other in installed.parts {
      if unsafe.members.has(other) and not _rest.has(other) {
        any each in found { each.part == other }
      }
    }

    if installed.members.get(part) is some(positions) { found.push(UnsafePart { part, positions }) }
  }

  found
}

// A directive applies if any chain leads from one of its parts to an installed one.
pub proof fn chain_makes_it_apply(
  replacements: Replacements,
  directive: Directive,
  installed: [Text],
  approvals: [Approval],
  status: DirectiveStatus,
  parts: List<Text>,
) {
  require is_right_status(replacements, directive, installed, approvals, status)
  require parts.size > 0 and is_chain(replacements, parts, parts[0], parts[parts.size - 1])
  require directive.applies_to.has(parts[0]) and installed.has(parts[parts.size - 1])
  claim status.assessment is not none

  if installed.find(parts[parts.size - 1]) is some(position) {
    prove covers(replacements, directive.applies_to, installed, Chain { parts, position })
  }
}

// A directive that's met or approved has no unsafe part installed, and one that's met has a chain
// for each part of its option.
pub proof fn met_leaves_nothing(
  replacements: Replacements,
  directive: Directive,
  installed: [Text],
  approvals: [Approval],
  status: DirectiveStatus,
) {
  require is_right_status(replacements, directive, installed, approvals, status)
  require status.verdict() is not :not_met
  claim if status.assessment is some(found) {
    (every part in installed { not directive.unsafe.has(part) })
      and (status.verdict() is :approved or every finding in found.findings { finding is :met(_) })
  }
}
