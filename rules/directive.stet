// Judges one assembly by a whole directive: whether it applies, its options and its unsafe parts.

import ./groups { Groups }
import ./replacements { Replacements }
import ./report { Chain, Finding }
import ./requirements { Requirements }
import ./scope { Scope }
import ./status { Assessment, DirectiveStatus, UnsafePart }

pub data Directive {
  name: Text,
  // It applies to an assembly that holds one of these parts, or a replacement for one. With no
  // parts here, it applies to every assembly.
  applies_to: List<Text> = [],
  // Just these exact numbers must come off. They meet none of this directive's requirements.
  unsafe: List<Text> = [],
  // Each is a list of required parts, and any one of them will do. With none, nothing is required.
  options: List<List<Text>> = [],
}

// The parts whose replacements have to be read. Being unsafe doesn't make a part one of them.
pub fn Directive.chain_starts(self) -> List<Text> {
  var parts = copy @applies_to
  for option in @options { parts.extend(option) }
  parts
}

// What's worked out once for a directive, and serves for every assembly.
pub type Judge {
  pub readonly directive: Directive,
  scope: Scope,
  unsafe: Groups,
  options: List<Requirements>,
}

pub fn Judge.new(directive: Directive, replacements: Replacements) -> Judge {
  Judge {
    directive,
    scope: Scope(directive.applies_to, replacements),
    unsafe: Groups(directive.unsafe),
    options: directive.options.map(option => Requirements(option, replacements)),
  }
}

pub fn Judge.status(self, installed: Groups) -> DirectiveStatus {
  DirectiveStatus { name: @directive.name, assessment: @assess(installed) }
}

fn Judge.assess(self, installed: Groups) -> Assessment? {
  applies = @scope.shortest_chain(installed)
  if applies is none and not @directive.applies_to.is_empty() { return none }

  (option, findings) = @best_option(installed)
  Assessment {
    applies,
    option,
    option_count: @options.size,
    findings,
    unsafe_parts: unsafe_parts(@unsafe, installed),
  }
}

// Returns the option with the fewest missing parts, the earliest in a tie, and its findings.
fn Judge.best_option(self, installed: Groups) -> (Size?, List<Finding>) {
  var best: Size? = none, best_findings = List<Finding>()
  for option, requirements in @options {
    findings = requirements.findings(installed, @unsafe)
    if best is none or missing_count(findings) < missing_count(best_findings) {
      best = option
      best_findings = findings
    }
  }

  (best, best_findings)
}

fn missing_count(findings: [Finding]) -> Int { findings.count(finding => finding is :missing(_)) }

fn unsafe_parts(unsafe: Groups, installed: Groups) -> List<UnsafePart> {
  var found = List<UnsafePart>()
  for part, _ in unsafe.members {
    if installed.members.get(part) is some(positions) { found.push(UnsafePart { part, positions }) }
  }

  found
}
