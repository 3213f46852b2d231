// Reads the replacements that some parts lead to, and reports a cycle among them. Those parts are
// the `starts`, and each is either required or under a directive's `applies_to`.

import ./catalog { Entry, ask, was_answer }
import ./escaping { one_line }

// Each part is replaced by the next, and the last is the first one again.
pub data Cycle { parts: List<Text> }

Cycle is Shown {
  fn text(self) -> Text { one_line("the catalog has a cycle: {@parts.join(" -> ")}") }
}

// The entries of some parts, and of all the parts that replace them.
pub type Replacements { pub readonly entries: Map<Text, Entry> }
  claim is_newest_first(@entries)

// A part's replacements are all in the map, and come before it. So no chain of them can loop.
pub spec fn is_newest_first(entries: Map<Text, Entry>) -> Bool {
  every part, entry in entries {
    every newer in entry.replaced_by {
      entries.has(newer) and rank(entries, newer) < rank(entries, part)
    }
  }
}

pub spec fn rank(entries: Map<Text, Entry>, part: Str) -> Int { entries.position(part) else -1 }

// A part on the path of the search. The first `done` of its replacements have been read.
type Visit { part: Text, entry: Entry, done: Size = 0 }

spec fn replacements_left(path: [Visit]) -> Int {
  if path.last() is some(visit) { visit.entry.replaced_by.size - visit.done } else { 0 }
}

// Says that the lookup was asked about `older`, and answered that `newer` replaces it.
pub spec fn was_listed(older: Str, newer: Str) -> Bool {
  any ask(part, _) returned entry { part == older and entry.replaced_by.has(newer) }
}

pub spec fn was_listed_as_route(parts: [Text]) -> Bool {
  parts.size > 0 and every i in 1..parts.size { was_listed(parts[i - 1], parts[i]) }
}

// Says that the lookup's answers lead round these parts, and to them from one of the starts.
pub spec fn was_listed_as_cycle(starts: [Text], parts: [Text]) -> Bool {
  parts.size >= 2
    and parts[0] == parts[parts.size - 1]
    and was_listed_as_route(parts)
    and was_reached(starts, parts[0])
}

spec fn was_reached(starts: [Text], part: Str) -> Bool {
  any route: List<Text> {
    was_listed_as_route(route) and starts.has(route[0]) and route.has(part)
  }
}

// Says that one of the lookup's answers named this part as a replacement.
pub spec fn was_a_replacement(part: Str) -> Bool {
  any ask(_, _) returned entry { entry.replaced_by.has(part) }
}

// Reads the starts and all that they lead to, asking about each part once.
pub fn Replacements.read<E>(
  starts: [Text],
  lookup: readonly fn(Str) -> Entry fails E,
) -> Replacements fails Cycle | E {
  claim if succeeds {
    every part in starts { result.entries.has(part) }
  }

  claim if succeeds {
    every part, entry in result.entries { was_answer(part, entry) }
  }

  claim if fails Cycle { parts } { was_listed_as_cycle(starts, parts) }
  claim before ask(part, _) {
    ask(part, _) never called and (starts.has(part) or was_a_replacement(part))
  }

  claim if succeeds {
    every part: Text { ask(part, _) never called or result.entries.has(part) }
  }

  claim if succeeds {
    every ask(part, _) returned entry { result.entries.get(part) == entry }
  }

  var entries = Map<Text, Entry>()
  for index, start in starts {
    invariant is_newest_first(entries), every part in starts[..index] { entries.has(part) }
    invariant every part, entry in entries { was_answer(part, entry) }
    invariant every part: Text { ask(part, _) never called or entries.has(part) }
    invariant every ask(part, _) returned entry { entries.get(part) == entry }

    if entries.has(start) { continue }

    // The search is depth first, with a list for its stack since a chain can be of any length.
    var path: List<Visit> = [Visit { part: start, entry: ask(start, lookup) }]
    var on_path = Set.of([start])
    while not path.is_empty() {
      invariant is_newest_first(entries), every part in starts[..index] { entries.has(part) }
      invariant every part, entry in entries { was_answer(part, entry) }
      invariant every part: Text {
        ask(part, _) never called or entries.has(part) or on_path.has(part)
      }

      invariant every ask(part, _) returned entry {
        entries.get(part) == entry
          or any visit in path { visit.part == part and visit.entry == entry }
      }

      invariant if path.is_empty() { entries.has(start) } else { path[0].part == start }
      invariant every visit in path { on_path.has(visit.part) and not entries.has(visit.part) }
      invariant every part in on_path {
        any visit in path { visit.part == part }
      }

      invariant every i in 0..path.size {
        every j in 0..i { path[i].part != path[j].part }
      }

      invariant every visit in path { was_answer(visit.part, visit.entry) }
      invariant every visit in path {
        visit.done <= visit.entry.replaced_by.size
          and every i in 0..visit.done { entries.has(visit.entry.replaced_by[i]) }
      }

      invariant every i in 1..path.size { was_listed(path[i - 1].part, path[i].part) }

      // Each pass reads a new part, finishes one, or moves on to its next replacement. So only a
      // catalog that has no end of new parts could keep this going until memory runs out.
      decreases (Int.max_value() - entries.size - on_path.size, path.size, replacements_left(path))

      top = path.size - 1
      visit = path[top]
      if visit.entry.replaced_by.get(visit.done) is some(next) {
        if entries.has(next) {
          path[top].done += 1
        } else if on_path.has(next) {
          spec route = path.map(each => each.part)
          prove was_listed_as_route(route) and starts.has(route[0]) and route.has(next)
          prove was_reached(starts, next)
          fail cycle_back_to(path, next)
        } else {
          on_path.add(next)
          path.push(Visit { part: next, entry: ask(next, lookup) })
        }
      } else {
        entries[visit.part] = visit.entry
        on_path.swap_remove(visit.part)
        path.truncate(top)
      }
    }
  }

  Replacements { entries }
}

// Returns the cycle that's closed when the last part on the path is replaced by an earlier one.
fn cycle_back_to(path: [Visit], part: Str) -> Cycle {
  proved require any visit in path { visit.part == part }
  claim result.parts.size >= 2 and result.parts[0] == part

  depth = path.find_where(visit => visit.part == part) else never
  Cycle { parts: path[depth..].map(visit => visit.part) + [part] }
}
