// Finds the pairs of parts that may not be mixed on one assembly.

import ./catalog { Entry, ask }
import ./groups { Groups }

// Two installed parts that may not share an assembly. `first` never sorts after `second`.
pub data ForbiddenPair { first: Text, second: Text }

pub spec fn ForbiddenPair.is_of(self, a: Str, b: Str) -> Bool {
  (@first == a and @second == b) or (@first == b and @second == a)
}

// Some parts, each with the parts that its entry lists as incompatible.
pub type Restrictions = Map<Text, List<Text>>

// Says that the lookup gave just these incompatible parts for `part`.
pub spec fn was_restricted(part: Str, others: [Text]) -> Bool {
  any ask(asked, _) returned entry { asked == part and entry.incompatible_with == others }
}

// Reads the restrictions of each part. It only asks about those whose entries aren't `known`, since
// a live catalog might give a second answer that disagrees with the first.
pub fn read_restrictions<E>(
  parts: Set<Text>,
  known: Map<Text, Entry>,
  lookup: readonly fn(Str) -> Entry fails E,
) -> Restrictions fails E {
  claim if succeeds {
    every part in parts {
      result.has(part)
        and if known.get(part) is some(entry) {
          result[part] == entry.incompatible_with
        } else {
          was_restricted(part, result[part])
        }
    }
  }

  claim before ask(part, _) {
    ask(part, _) never called and parts.has(part) and not known.has(part)
  }

  claim if succeeds {
    every ask(part, _) returned entry {
      not known.has(part) and result.get(part) == entry.incompatible_with
    }
  }

  var restrictions = Restrictions()
  for part in parts {
    invariant every ask(asked, _) returned entry {
      not known.has(asked)
        and not _rest.has(asked)
        and restrictions.get(asked) == entry.incompatible_with
    }

    restrictions[part] = if known.get(part) is some(entry) {
      entry.incompatible_with
    } else {
      ask(part, lookup).incompatible_with
    }
  }

  restrictions
}

// Says that the part at position i may not be mixed with the one at another position, j.
pub spec fn forbids(restrictions: Restrictions, installed: [Text], i: Int, j: Int) -> Bool {
  0 <= i < installed.size
    and 0 <= j < installed.size
    and i != j
    and restrictions.has(installed[i])
    and restrictions[installed[i]].has(installed[j])
}

pub spec fn is_forbidden(
  restrictions: Restrictions,
  installed: [Text],
  pair: ForbiddenPair,
) -> Bool {
  any i in 0..installed.size {
    any j in 0..installed.size {
      forbids(restrictions, installed, i, j) and pair.is_of(installed[i], installed[j])
    }
  }
}

// Says that these are all of an assembly's forbidden pairs, each once, and no others.
pub spec fn are_forbidden_pairs(
  restrictions: Restrictions,
  installed: [Text],
  pairs: [ForbiddenPair],
) -> Bool {
  (every pair in pairs {
    is_forbidden(restrictions, installed, pair) and pair.first <= pair.second
  })
    and (every i in 0..pairs.size {
      every j in 0..i { not pairs[i].is_of(pairs[j].first, pairs[j].second) }
    })
    and every i in 0..installed.size {
      every j in 0..installed.size {
        if forbids(restrictions, installed, i, j) {
          any pair in pairs { pair.is_of(installed[i], installed[j]) }
        }
      }
    }
}

// Returns each forbidden pair once, however many of its parts are installed.
pub fn forbidden_pairs(restrictions: Restrictions, installed: Groups) -> List<ForbiddenPair> {
  proved require every part in installed.parts { restrictions.has(part) }
  claim are_forbidden_pairs(restrictions, installed.parts, result)

  var pairs = Set<ForbiddenPair>()
  for group in 0..installed.members.size {
    invariant every pair in pairs {
      is_forbidden(restrictions, installed.parts, pair) and pair.first <= pair.second
    }

    invariant has_pairs_before(restrictions, installed, group, pairs)

    part = installed.members.key_at(group)
    first = installed.members.value_at(group)[0]
    prove installed.parts[first] == part
    for done, other in restrictions[part] {
      invariant every pair in pairs {
        is_forbidden(restrictions, installed.parts, pair) and pair.first <= pair.second
      }

      invariant has_pairs_before(restrictions, installed, group, pairs)
      invariant every earlier in restrictions[part][..done] {
        if are_both_installed(installed, part, earlier) { pairs.has(pair_of(part, earlier)) }
      }

      // A part that's incompatible with itself needs a second copy to form a pair.
      if installed.members.get(other) is some(copies) and (other != part or copies.size > 1) {
        prove forbids(restrictions, installed.parts, first, copies[copies.size - 1])
        pairs.add(pair_of(part, other))
      }
    }
  }

  pairs.into_list()
}

spec fn are_both_installed(installed: Groups, a: Str, b: Str) -> Bool {
  any i, first in installed.parts {
    any j, second in installed.parts { i != j and first == a and second == b }
  }
}

// The pairs include all that the entries of the first `count` groups forbid.
spec fn has_pairs_before(
  restrictions: Restrictions,
  installed: Groups,
  count: Int,
  pairs: Set<ForbiddenPair>,
) -> Bool {
  every i, part in installed.parts {
    every j, other in installed.parts {
      if installed.group_of[i] < count and forbids(restrictions, installed.parts, i, j) {
        pairs.has(pair_of(part, other))
      }
    }
  }
}

fn pair_of(a: Str, b: Str) -> ForbiddenPair {
  if a <= b { ForbiddenPair { first: a, second: b } } else { ForbiddenPair { first: b, second: a } }
}
