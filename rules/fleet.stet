// Judges each assembly of a fleet, once all that's needed has been read from the catalog.

import ../interchange { Assembly }
import ./approval { Approval }
import ./directive { Directive }
import ./groups { Groups }
import ./index { Holdings, Index }
import ./judge { Judge, is_indexed, is_right_status }
import ./mixing { Restrictions, are_forbidden_pairs, forbidden_pairs }
import ./replacements { Replacements }
import ./report { Report }
import ./requirements { are_right_findings, findings_for }
import ./status { DirectiveStatus, Status }

pub fn statuses_for(
  assemblies: [Assembly],
  directives: [Directive],
  index: Index,
  restrictions: Restrictions,
) -> List<Status> {
  proved require every each in directives { is_indexed(each, index) }
  proved require has_every_installed(restrictions, assemblies)
  claim are_judged(index.source, directives, assemblies, result)
  claim every i, assembly in assemblies {
    result[i].assembly == assembly.name
      and are_forbidden_pairs(restrictions, assembly.installed, result[i].forbidden_pairs)
  }

  judges = directives.map(each => Judge(each))
  assemblies.map(assembly => {
    installed = Groups(assembly.installed)
    Status {
      assembly: assembly.name,
      directives: judge_all(judges, Holdings(index, installed), assembly.approvals),
      forbidden_pairs: forbidden_pairs(restrictions, installed),
    }
  })
}

fn judge_all(judges: [Judge], held: Holdings, approvals: [Approval]) -> List<DirectiveStatus> {
  proved require every judge in judges { is_indexed(judge.directive, held.index) }
  claim result.size == judges.size and every i, judge in judges {
    is_right_status(held.index.source, judge.directive, held.installed.parts, approvals, result[i])
  }

  judges.map(judge => judge.status(held, approvals))
}

pub fn reports_for(
  assemblies: [Assembly],
  required: [Text],
  index: Index,
  restrictions: Restrictions,
) -> List<Report> {
  proved require index.has_all(required), has_every_installed(restrictions, assemblies)
  claim result.size == assemblies.size and every i, assembly in assemblies {
    result[i].assembly == assembly.name
      and are_right_findings(
        index.source,
        required,
        assembly.installed,
        unsafe: [],
        findings: result[i].findings,
      )
      and are_forbidden_pairs(restrictions, assembly.installed, result[i].forbidden_pairs)
  }

  required_groups = Groups(required)
  assemblies.map(assembly => {
    installed = Groups(assembly.installed)
    Report {
      assembly: assembly.name,
      findings: findings_for(Holdings(index, installed), required_groups, unsafe: Groups([])),
      forbidden_pairs: forbidden_pairs(restrictions, installed),
    }
  })
}

pub fn installed_or_unsafe_parts(assemblies: [Assembly], directives: [Directive]) -> Set<Text> {
  claim every part: Text {
    result.has(part)
      == ((any assembly in assemblies { assembly.installed.has(part) })
        or any each in directives { each.unsafe.has(part) })
  }

  var parts = installed_parts(assemblies)
  for each in directives { parts.extend(each.unsafe) }
  parts
}

pub fn installed_parts(assemblies: [Assembly]) -> Set<Text> {
  claim every assembly in assemblies {
    every part in assembly.installed { result.has(part) }
  }

  claim every part in result {
    any assembly in assemblies { assembly.installed.has(part) }
  }

  var parts = Set<Text>()
  for assembly in assemblies { parts.extend(assembly.installed) }
  parts
}

spec fn has_every_installed(restrictions: Restrictions, assemblies: [Assembly]) -> Bool {
  every assembly in assemblies {
    every part in assembly.installed { restrictions.has(part) }
  }
}

// Says that each assembly has the right status for each directive, in order.
pub spec fn are_judged(
  replacements: Replacements,
  directives: [Directive],
  assemblies: [Assembly],
  statuses: [Status],
) -> Bool {
  statuses.size == assemblies.size and every i, assembly in assemblies {
    statuses[i].directives.size == directives.size and every j, each in directives {
      is_right_status(
        replacements,
        each,
        assembly.installed,
        assembly.approvals,
        statuses[i].directives[j],
      )
    }
  }
}
