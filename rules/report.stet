// What the package says about one assembly and a list of required parts. A `Status` holds chains
// and findings too.

import ./escaping { add_line, one_line }
import ./lines { finding_line, pair_line, verdict_line }
import ./mixing { ForbiddenPair }

// How an installed part meets a requirement, or makes a directive apply.
pub data Chain {
  // The part that's required or under `applies_to`, and then each replacement in turn, up to the
  // installed part. It's just one part if that first part itself is installed.
  parts: List<Text>,
  // Where that part is in the assembly's `installed` list.
  position: Size,
}

// What was found for one required part.
pub type Finding = met(Chain) | missing(Text)

pub data Report {
  assembly: Text,
  // One for each required part, in order.
  findings: List<Finding>,
  forbidden_pairs: List<ForbiddenPair>,
}

// An assembly complies if it has no missing part and no forbidden pair.
pub fn Report.is_compliant(self) -> Bool {
  claim result == (@forbidden_pairs.size == 0 and every finding in @findings { finding is :met(_) })

  @forbidden_pairs.is_empty() and @findings.all(finding => finding is :met(_))
}

// The required parts that weren't met, in the order that they were listed.
pub fn Report.missing_parts(self) -> List<Text> {
  claim result.size == @findings.count(finding => finding is :missing(_))
  claim every part: Text { result.has(part) == @findings.has(:missing(part)) }

  @findings.filter_map(finding => if finding is :missing(part) { part } else { none })
}

// The verdict, and then an indented line for each required part and each forbidden pair.
Report is Shown {
  fn text(self) -> Text {
    var text = one_line(verdict_line(@assembly, @is_compliant()))
    for finding in @findings { add_line(edit text, "  {finding_line(finding)}") }
    for pair in @forbidden_pairs { add_line(edit text, "  {pair_line(pair)}") }
    text
  }
}
