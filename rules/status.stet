// What the package says about one assembly and a list of directives.

import ./escaping { add_line, one_line }
import ./lines { chain_text, finding_line, pair_line, verdict_line }
import ./mixing { ForbiddenPair }
import ./report { Chain, Finding }

pub data Status {
  assembly: Text,
  // One for each directive, in order.
  directives: List<DirectiveStatus>,
  forbidden_pairs: List<ForbiddenPair>,
}

pub data DirectiveStatus {
  name: Text,
  // None if the directive doesn't apply to the assembly. An approval changes nothing in it.
  assessment: Assessment?,
  // The approval's reference if the directive is approved, and otherwise none.
  approved_by: Text? = none,
}

// What was found for a directive that applies.
pub data Assessment {
  // A shortest chain that makes it apply, or none if it applies to every assembly.
  applies: Chain?,
  // Where the option that's shown is in the directive's `options`, from 0, or none if it has none.
  option: Size?,
  option_count: Size,
  // One for each of that option's parts, in order.
  findings: List<Finding>,
  // The missing parts that this directive calls unsafe, in the same order. Only a replacement will
  // do for each, and not the number itself.
  needs_replacement: List<Text> = [],
  // Each unsafe number that's installed, once, in the directive's order.
  unsafe_parts: List<UnsafePart>,
}

// `positions` says where each copy is in the assembly's `installed` list, in order.
pub data UnsafePart { part: Text, positions: List<Size> }

pub table Verdict | words: Str {
  met             | "met"
  not_met         | "NOT MET"
  not_applicable  | "not applicable"
  approved        | "approved"
}

// The one rule for when an approval counts: it excuses missing parts, but never an unsafe one.
pub fn is_excusable(found: Assessment) -> Bool {
  found.unsafe_parts.is_empty() and found.findings.any(finding => finding is :missing(_))
}

// A directive that applies is met if no part is missing and no unsafe part is installed.
pub fn DirectiveStatus.verdict(self) -> Verdict {
  claim (result is :not_applicable) == (@assessment is none)
  claim if @assessment is some(found) {
    (result is :met)
      == (found.unsafe_parts.size == 0 and every finding in found.findings { finding is :met(_) })
  }

  claim (result is :approved)
    == (@approved_by is not none
      and @assessment is some(found)
      and found.unsafe_parts.size == 0
      and any finding in found.findings { finding is :missing(_) })

  found = @assessment else return :not_applicable

  // A caller can build or edit a status, so a reference alone doesn't make it approved.
  if @approved_by is not none and is_excusable(found) { return :approved }

  is_met = found.unsafe_parts.is_empty() and found.findings.all(finding => finding is :met(_))
  if is_met { :met } else { :not_met }
}

// An assembly complies if every directive that applies is met or approved, and it has no forbidden
// pair.
pub fn Status.is_compliant(self) -> Bool {
  claim result
    == (@forbidden_pairs.size == 0
      and every directive in @directives { directive.verdict() is not :not_met })

  @forbidden_pairs.is_empty() and @directives.all(directive => directive.verdict() is not :not_met)
}

// The verdict, then each directive with its reasons, and last each forbidden pair.
Status is Shown {
  fn text(self) -> Text {
    var text = one_line(verdict_line(@assembly, @is_compliant()))
    for directive in @directives {
      add_line(edit text, "  {directive.name}: {verdict_text(directive)}")
      if directive.assessment is some(found) { add_reasons(edit text, found) }
    }

    for pair in @forbidden_pairs { add_line(edit text, "  {pair_line(pair)}") }
    text
  }
}

// The verdict's words, and then the reference of an approval that counted.
fn verdict_text(directive: DirectiveStatus) -> Text {
  verdict = directive.verdict()
  var text: Text = verdict.words
  if verdict is :approved and directive.approved_by is some(reference) {
    text.add(" by {reference}")
  }

  text
}

fn add_reasons(edit text: Text, found: Assessment) {
  if found.applies is some(chain) { add_line(edit text, "    applies: {chain_text(chain)}") }
  if found.option is some(option) and found.option_count > 1 {
    add_line(edit text, "    option {option + 1} of {found.option_count}")
  }

  needs_replacement = Set.of(found.needs_replacement)
  for finding in found.findings {
    add_line(edit text, "    {finding_line(finding, needs_replacement)}")
  }

  for unsafe in found.unsafe_parts {
    add_line(edit text, "    unsafe: {unsafe.part} ({unsafe.positions.size} installed)")
  }
}
