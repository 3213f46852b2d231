// Chooses the option of a directive that an assembly comes closest to meeting.

import ./groups { Groups }
import ./index { Holdings }
import ./replacements { Replacements }
import ./report { Chain, Finding }
import ./requirements { are_right_findings, findings_for, partly_satisfy }

// The findings are right for the option that's shown. However the parts were shared out, a later
// option would have as many missing, and an earlier one would have more.
pub spec fn is_best_option(
  replacements: Replacements,
  options: [List<Text>],
  installed: [Text],
  unsafe: [Text],
  option: Size?,
  findings: [Finding],
) -> Bool {
  if option is some(best) {
    best < options.size
      and are_right_findings(replacements, options[best], installed, unsafe, findings)
      and every i, other in options {
        misses_at_least(
          replacements,
          other,
          installed,
          unsafe,
          missing_count(findings) + if i < best { 1 } else { 0 },
        )
      }
  } else {
    options.size == 0 and findings.size == 0
  }
}

spec fn missing_count(findings: [Finding]) -> Int {
  findings.size - findings.count(finding => finding is :met(_))
}

spec fn misses_at_least(
  replacements: Replacements,
  required: [Text],
  installed: [Text],
  unsafe: [Text],
  count: Int,
) -> Bool {
  every chains: List<Chain?> {
    if partly_satisfy(replacements, required, installed, unsafe, chains) {
      count <= required.size - chains.count(chain => chain is not none)
    }
  }
}

// A directive's options, each with its parts grouped by number.
pub type Options { pub readonly lists: ProofOnly<List<List<Text>>>, groups: List<Groups> }
  claim @groups.size == @lists.size and every i, option in @groups { option.parts == @lists[i] }

pub fn Options.new(lists: [List<Text>]) -> Options {
  claim result.lists == lists

  Options { lists: proof_only(lists), groups: lists.map(option => Groups(option)) }
}

// Returns the option with the fewest missing parts, the earliest in a tie, and its findings.
pub fn Options.best(self, held: Holdings, unsafe: Groups) -> (Size?, List<Finding>) {
  spec source = held.index.source
  spec installed = held.installed.parts

  proved require every option in @lists { held.index.has_all(option) }
  claim is_best_option(source, @lists, installed, unsafe.parts, result.0, result.1)

  var best: Size? = none, best_findings = List<Finding>()
  for option, required in @groups {
    findings = findings_for(held, required, unsafe)
    if best is none or count_missing(findings) < count_missing(best_findings) {
      best = option
      best_findings = findings
    }
  }

  (best, best_findings)
}

fn count_missing(findings: [Finding]) -> Int {
  claim result == missing_count(findings)

  findings.count(finding => finding is :missing(_))
}
