// Finds the pairs of parts that may not be mixed on one assembly.

import ./catalog { Entry, ask }

// Two installed parts that may not share an assembly. `first` never sorts after `second`.
pub data ForbiddenPair { first: Text, second: Text }

pub spec fn ForbiddenPair.is_of(self, a: Str, b: Str) -> Bool {
  (@first == a and @second == b) or (@first == b and @second == a)
}

// Some parts, each with the parts that its entry lists as incompatible.
pub type Restrictions = Map<Text, List<Text>>

// Says that the lookup gave just these incompatible parts for `part`.
pub spec fn was_restricted(part: Str, others: [Text]) -> Bool {
  any ask(asked, _) returned entry { asked == part and entry.incompatible_with == others }
}

// Reads the restrictions of each part. It only asks about those whose entries aren't `known`, since
// a live catalog might give a second answer that disagrees with the first.
pub fn read_restrictions<E>(
  parts: Set<Text>,
  known: Map<Text, Entry>,
  lookup: readonly fn(Str) -> Entry fails E,
) -> Restrictions fails E {
  claim if succeeds {
    every part in parts {
      result.has(part)
        and if known.get(part) is some(entry) {
          result[part] == entry.incompatible_with
        } else {
          was_restricted(part, result[part])
        }
    }
  }

  claim before ask(part, _) {
    ask(part, _) never called and parts.has(part) and not known.has(part)
  }

  claim if succeeds {
    every ask(part, _) returned entry {
      not known.has(part) and result.get(part) == entry.incompatible_with
    }
  }

  var restrictions = Restrictions()
  for part in parts {
    invariant every ask(asked, _) returned entry {
      not known.has(asked)
        and not _rest.has(asked)
        and restrictions.get(asked) == entry.incompatible_with
    }

    restrictions[part] = if known.get(part) is some(entry) {
      entry.incompatible_with
    } else {
      ask(part, lookup).incompatible_with
    }
  }

  restrictions
}

// Says that the part at position i may not be mixed with the one at another position, j.
pub spec fn forbids(restrictions: Restrictions, installed: [Text], i: Int, j: Int) -> Bool {
  0 <= i < installed.size
    and 0 <= j < installed.size
    and i != j
    and restrictions.has(installed[i])
    and restrictions[installed[i]].has(installed[j])
}

pub spec fn is_forbidden(
  restrictions: Restrictions,
  installed: [Text],
  pair: ForbiddenPair,
) -> Bool {
  any i in 0..installed.size {
    any j in 0..installed.size {
      forbids(restrictions, installed, i, j) and pair.is_of(installed[i], installed[j])
    }
  }
}

// Says that these are all of an assembly's forbidden pairs, each once, and no others.
pub spec fn are_forbidden_pairs(
  restrictions: Restrictions,
  installed: [Text],
  pairs: [ForbiddenPair],
) -> Bool {
  (every pair in pairs {
    is_forbidden(restrictions, installed, pair) and pair.first <= pair.second
  })
    and (every i in 0..pairs.size {
      every j in 0..i { not pairs[i].is_of(pairs[j].first, pairs[j].second) }
    })
    and every i in 0..installed.size {
      every j in 0..installed.size {
        if forbids(restrictions, installed, i, j) {
          any pair in pairs { pair.is_of(installed[i], installed[j]) }
        }
      }
    }
}

// Returns each forbidden pair once, however many of its parts are installed.
pub fn forbidden_pairs(restrictions: Restrictions, installed: [Text]) -> List<ForbiddenPair> {
  proved require every part in installed { restrictions.has(part) }
  claim are_forbidden_pairs(restrictions, installed, result)

  positions = last_positions(installed)
  var pairs = Set<ForbiddenPair>()
  for at, part in installed {
    invariant every pair in pairs {
      is_forbidden(restrictions, installed, pair) and pair.first <= pair.second
    }

    invariant every i in 0..at {
      every other in restrictions[installed[i]] {
        if positions.get(other) is some(j) and j != i { pairs.has(pair_of(installed[i], other)) }
      }
    }

    for done, other in restrictions[part] {
      invariant every pair in pairs {
        is_forbidden(restrictions, installed, pair) and pair.first <= pair.second
      }

      invariant every i in 0..at {
        every other in restrictions[installed[i]] {
          if positions.get(other) is some(j) and j != i { pairs.has(pair_of(installed[i], other)) }
        }
      }

      invariant every other in restrictions[part][..done] {
        if positions.get(other) is some(j) and j != at { pairs.has(pair_of(part, other)) }
      }

      // A part that's incompatible with itself needs a second copy to form a pair.
      if positions.get(other) is some(position) and position != at {
        prove forbids(restrictions, installed, at, position)
        pairs.add(pair_of(part, other))
      }
    }
  }

  pairs.into_list()
}

fn pair_of(a: Str, b: Str) -> ForbiddenPair {
  if a <= b { ForbiddenPair { first: a, second: b } } else { ForbiddenPair { first: b, second: a } }
}

fn last_positions(parts: [Text]) -> Map<Text, Size> {
  claim every part in parts { result.has(part) }
  claim every part, at in result { at < parts.size and parts[at] == part }

  var positions = Map<Text, Size>()
  for at, part in parts { positions[part] = at }
  positions
}
