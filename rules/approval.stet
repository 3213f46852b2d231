// Finds the approval that lets an assembly comply with a directive in another way.

import ./status { Assessment }

// `directive` is a directive's exact name, and `reference` is the authority's, such as AMOC-17.
pub data Approval { directive: Text, reference: Text }

// Returns the reference of the first approval for this directive, if it applies and a part is
// missing. No approval counts while one of its unsafe parts is installed.
pub fn approved_by(approvals: [Approval], name: Str, assessment: Assessment?) -> Text? {
  found = try assessment
  approval = try approvals.first_where(each => each.directive == name)
  is_needed = found.findings.any(finding => finding is :missing(_))
  if is_needed and found.unsafe_parts.is_empty() { approval.reference } else { none }
}
