// Judges one assembly by a whole directive: whether it applies, its options and its unsafe parts.

import ./groups { Groups }
import ./index { Holdings }
import ./report { Chain, Finding }
import ./requirements { findings_for }
import ./scope { shortest_chain }
import ./status { Assessment, DirectiveStatus, UnsafePart }

pub data Directive {
  name: Text,
  // It applies to an assembly that holds one of these parts, or a replacement for one. With no
  // parts here, it applies to every assembly.
  applies_to: List<Text> = [],
  // Just these exact numbers must come off. They meet none of this directive's requirements.
  unsafe: List<Text> = [],
  // Each is a list of required parts, and any one of them will do. With none, nothing is required.
  options: List<List<Text>> = [],
}

// The parts whose replacements have to be read. Being unsafe doesn't make a part one of them.
pub fn Directive.chain_starts(self) -> List<Text> {
  var parts = copy @applies_to
  for option in @options { parts.extend(option) }
  parts
}

// A directive with its parts grouped by number, which is done once for the whole fleet.
pub type Judge { pub readonly directive: Directive, unsafe: Groups, options: List<Groups> }

pub fn Judge.new(directive: Directive) -> Judge {
  options = directive.options.map(option => Groups(option))
  Judge { directive, unsafe: Groups(directive.unsafe), options }
}

pub fn Judge.status(self, held: Holdings) -> DirectiveStatus {
  DirectiveStatus { name: @directive.name, assessment: @assess(held) }
}

fn Judge.assess(self, held: Holdings) -> Assessment? {
  applies = shortest_chain(held, @directive.applies_to)
  if applies is none and not @directive.applies_to.is_empty() { return none }

  (option, findings) = @best_option(held)
  Assessment {
    applies,
    option,
    option_count: @options.size,
    findings,
    unsafe_parts: unsafe_parts(@unsafe, held.installed),
  }
}

// Returns the option with the fewest missing parts, the earliest in a tie, and its findings.
fn Judge.best_option(self, held: Holdings) -> (Size?, List<Finding>) {
  var best: Size? = none, best_findings = List<Finding>()
  for option, required in @options {
    findings = findings_for(held, required, @unsafe)
    if best is none or missing_count(findings) < missing_count(best_findings) {
      best = option
      best_findings = findings
    }
  }

  (best, best_findings)
}

fn missing_count(findings: [Finding]) -> Int { findings.count(finding => finding is :missing(_)) }

fn unsafe_parts(unsafe: Groups, installed: Groups) -> List<UnsafePart> {
  var found = List<UnsafePart>()
  for part, _ in unsafe.members {
    if installed.members.get(part) is some(positions) { found.push(UnsafePart { part, positions }) }
  }

  found
}
