// Reads the replacements that a directive's parts lead to, and reports a cycle among them.

import ./catalog { Entry, ask }

// Each part is replaced by the next, and the last is the first one again.
pub data Cycle { parts: List<Text> }

Cycle is Shown {
  fn text(self) -> Text { "the catalog has a cycle: {@parts.join(" -> ")}" }
}

// Some parts, each with the parts that directly replace it.
pub type Replacements { pub readonly newer: Map<Text, List<Text>> }
  claim is_newest_first(@newer)

// A part's replacements are all in the map, and come before it. So no chain of them can loop.
pub spec fn is_newest_first(newer: Map<Text, List<Text>>) -> Bool {
  every part, replacements in newer {
    every other in replacements { newer.has(other) and rank(newer, other) < rank(newer, part) }
  }
}

pub spec fn rank(newer: Map<Text, List<Text>>, part: Str) -> Int { newer.position(part) else -1 }

// A part on the path of the search. The first `done` of its replacements have been read.
type Visit { part: Text, replacements: List<Text>, done: Size = 0 }

// Says that the lookup was asked about `older`, and answered that `newer` replaces it.
pub spec fn was_listed(older: Str, newer: Str) -> Bool {
  any ask(part, _) returned entry { part == older and entry.replaced_by.has(newer) }
}

// Says that the lookup gave just these replacements for `older`.
pub spec fn was_answer(older: Str, replacements: [Text]) -> Bool {
  any ask(part, _) returned entry { part == older and entry.replaced_by == replacements }
}

pub spec fn was_listed_as_cycle(parts: [Text]) -> Bool {
  parts.size >= 2
    and parts[0] == parts[parts.size - 1]
    and every i in 1..parts.size { was_listed(parts[i - 1], parts[i]) }
}

// Reads the required parts and all that they lead to, asking about each part once.
pub fn Replacements.read<E>(
  required: [Text],
  lookup: readonly fn(Str) -> Entry fails E,
) -> Replacements fails Cycle | E {
  claim if succeeds {
    every part in required { result.newer.has(part) }
  }

  claim if succeeds {
    every part, replacements in result.newer { was_answer(part, replacements) }
  }

  claim if fails Cycle { parts } { was_listed_as_cycle(parts) }

  var newer = Map<Text, List<Text>>()
  for index, start in required {
    invariant is_newest_first(newer), every part in required[..index] { newer.has(part) }
    invariant every part, replacements in newer { was_answer(part, replacements) }

    if newer.has(start) { continue }

    // The search is depth first, with a list for its stack since a chain can be of any length.
    var path: List<Visit> = [Visit { part: start, replacements: ask(start, lookup).replaced_by }]
    var on_path = Set.of([start])
    while not path.is_empty() {
      invariant is_newest_first(newer), every part in required[..index] { newer.has(part) }
      invariant every part, replacements in newer { was_answer(part, replacements) }
      invariant if path.is_empty() { newer.has(start) } else { path[0].part == start }
      invariant every visit in path { on_path.has(visit.part) and not newer.has(visit.part) }
      invariant every i in 0..path.size {
        every j in 0..i { path[i].part != path[j].part }
      }

      invariant every visit in path { was_answer(visit.part, visit.replacements) }
      invariant every visit in path {
        visit.done <= visit.replacements.size
          and every i in 0..visit.done { newer.has(visit.replacements[i]) }
      }

      invariant every i in 1..path.size { was_listed(path[i - 1].part, path[i].part) }

      top = path.size - 1
      visit = path[top]
      if visit.replacements.get(visit.done) is some(next) {
        if newer.has(next) {
          path[top].done += 1
        } else if on_path.has(next) {
          depth = path.find_where(each => each.part == next) else panic("the part is on the path")
          fail Cycle { parts: path[depth..].map(each => each.part) + [next] }
        } else {
          on_path.add(next)
          path.push(Visit { part: next, replacements: ask(next, lookup).replaced_by })
        }
      } else {
        newer[visit.part] = visit.replacements
        on_path.swap_remove(visit.part)
        path.truncate(top)
      }
    }
  }

  Replacements { newer }
}
