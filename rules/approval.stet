// Finds the approval that lets an assembly comply with a directive in another way.

import ./status { Assessment, is_excusable }

// `directive` is a directive's exact name, and `reference` is the authority's, such as AMOC-17.
// An approval whose reference is blank is ignored, since an auditor would have nothing to look up.
pub data Approval { directive: Text, reference: Text }

spec fn counts_for(approval: Approval, name: Str) -> Bool {
  approval.directive == name and not approval.reference.is_blank()
}

// Says that this is the reference of the first approval that counts for this name.
spec fn is_first_reference(approvals: [Approval], name: Str, reference: Str) -> Bool {
  any i in 0..approvals.size {
    counts_for(approvals[i], name)
      and approvals[i].reference == reference
      and every j in 0..i { not counts_for(approvals[j], name) }
  }
}

// A directive has a reference exactly when a part is missing, no unsafe part is installed, and an
// approval counts for it.
pub spec fn is_right_reference(
  approvals: [Approval],
  name: Str,
  assessment: Assessment?,
  reference: Text?,
) -> Bool {
  only_lacks_parts = assessment is some(found)
    and found.unsafe_parts.size == 0
    and not (every finding in found.findings { finding is :met(_) })
  if reference is some(shown) {
    only_lacks_parts and is_first_reference(approvals, name, shown)
  } else {
    not only_lacks_parts or every approval in approvals { not counts_for(approval, name) }
  }
}

// Returns the reference of the first approval for this directive. Callers read it as well as the
// verdict, so it's none if the approval wouldn't count.
pub fn approved_by(approvals: [Approval], name: Str, assessment: Assessment?) -> Text? {
  claim is_right_reference(approvals, name, assessment, result)

  found = try assessment
  if not is_excusable(found) { return none }

  approval =
    try approvals.first_where(each => each.directive == name and not each.reference.is_blank())
  approval.reference
}
