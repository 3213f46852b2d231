// Finds a directive's unsafe numbers on an assembly, and among the parts that it's missing.

import ./groups { Groups }
import ./report { Finding }
import ./status { UnsafePart }

// Says that these are just the unsafe numbers that are installed, each once, with all its copies.
pub spec fn are_unsafe_parts(unsafe: [Text], installed: [Text], found: [UnsafePart]) -> Bool {
  (every each in found { unsafe.has(each.part) and has_every_copy(installed, each) })
    and (every i in 0..found.size {
      every j in 0..i { found[i].part != found[j].part }
    })
    and every part in installed {
      if unsafe.has(part) {
        any each in found { each.part == part }
      }
    }
}

spec fn has_every_copy(installed: [Text], found: UnsafePart) -> Bool {
  found.positions.size > 0
    and (every i, position in found.positions {
      position < installed.size
        and installed[position] == found.part
        and every j in 0..i { found.positions[j] < position }
    })
    and every position, part in installed {
      if part == found.part { found.positions.has(Size(position)) }
    }
}

pub fn unsafe_parts(unsafe: Groups, installed: Groups) -> List<UnsafePart> {
  claim are_unsafe_parts(unsafe.parts, installed.parts, result)

  var found = List<UnsafePart>()
  for part, _ in unsafe.members {
    invariant every each in found {
      unsafe.parts.has(each.part)
        and has_every_copy(installed.parts, each)
        and not _rest.has(each.part)
    }

    invariant every i in 0..found.size {
      every j in 0..i { found[i].part != found[j].part }
    }

    invariant every other in installed.parts {
      if unsafe.members.has(other) and not _rest.has(other) {
        any each in found { each.part == other }
      }
    }

    if installed.members.get(part) is some(positions) { found.push(UnsafePart { part, positions }) }
  }

  found
}

// Says that these are just the missing numbers that are unsafe.
pub spec fn is_right_needs_replacement(unsafe: [Text], findings: [Finding], parts: [Text]) -> Bool {
  every part: Text {
    parts.has(part) == (findings.has(:missing(part)) and unsafe.has(part))
  }
}

// Returns the missing parts that only a replacement will do for, in the order of the findings.
pub fn needs_replacement(unsafe: Groups, findings: [Finding]) -> List<Text> {
  claim is_right_needs_replacement(unsafe.parts, findings, result)

  findings.filter_map(finding => if finding is :missing(part) and unsafe.has(part) {
    part
  } else {
    none
  })
}
