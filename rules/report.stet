// What the package says about one assembly.

import ./mixing { ForbiddenPair }

// How an installed part meets a requirement.
pub data Chain {
  // The required part, and then each replacement in turn, up to the installed part. It's just one
  // part if the required part itself is installed.
  parts: List<Text>,
  // Where that part is in the assembly's `installed` list.
  position: Size,
}

// What was found for one required part.
pub type Finding = met(Chain) | missing(Text)

pub data Report {
  assembly: Text,
  // One for each required part, in the directive's order.
  findings: List<Finding>,
  forbidden_pairs: List<ForbiddenPair>,
}

// An assembly complies if it has no missing part and no forbidden pair.
pub fn Report.is_compliant(self) -> Bool {
  claim result == (@forbidden_pairs.size == 0 and every finding in @findings { finding is :met(_) })

  @forbidden_pairs.is_empty() and @findings.all(finding => finding is :met(_))
}

// The required parts that weren't met, in the directive's order.
pub fn Report.missing_parts(self) -> List<Text> {
  claim result.size == @findings.count(finding => finding is :missing(_))
  claim every part: Text { result.has(part) == @findings.has(:missing(part)) }

  @findings.filter_map(finding => if finding is :missing(part) { part } else { none })
}

// The verdict, and then an indented line for each required part and each forbidden pair.
Report is Shown {
  fn text(self) -> Text {
    var text = "{@assembly}: {if @is_compliant() { "compliant" } else { "NOT COMPLIANT" }}"
    for finding in @findings {
      match finding {
        :met(chain) => text.add("\n  met: {chain.parts.join(" -> ")}")
        :missing(part) => text.add("\n  missing: {part}")
      }
    }

    for pair in @forbidden_pairs {
      text.add("\n  forbidden pair: {pair.first} with {pair.second}")
    }

    text
  }
}
