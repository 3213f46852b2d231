// Finds the chains of replacements that lead from one part to newer ones. That part is the `start`,
// and is either required or under a directive's `applies_to`.

import ./replacements { Replacements, rank }

// Says that the catalog lists `newer` as a direct replacement for `older`.
pub spec fn is_step(replacements: Replacements, older: Str, newer: Str) -> Bool {
  replacements.entries.has(older) and replacements.entries[older].replaced_by.has(newer)
}

// A part by itself is a chain, of no steps.
pub spec fn is_chain(replacements: Replacements, parts: [Text], from: Str, to: Str) -> Bool {
  parts.size > 0
    and parts[0] == from
    and parts[parts.size - 1] == to
    and every i in 1..parts.size { is_step(replacements, parts[i - 1], parts[i]) }
}

// Says that no chain between these two parts has fewer steps.
pub spec fn is_shortest(replacements: Replacements, parts: [Text], from: Str, to: Str) -> Bool {
  every other: List<Text> {
    if is_chain(replacements, other, from, to) { parts.size <= other.size }
  }
}

// A start and every part that may stand in for it, nearest first. Each has the position of
// the part that it was found to replace. The start is first, and has its own position.
pub type StandIns {
  pub readonly start: Text,
  pub readonly source: ProofOnly<Replacements>,
  pub readonly previous: Map<Text, Size>,
  // For each of those parts, the number of steps in its chain.
  depths: List<Int>,
}
  claim is_tree(@source, @start, @previous), is_closed(@source, @previous, @previous.size)
  claim are_depths(@previous, @depths), has_no_shortcut(@source, @previous, @depths, @previous.size)

// Unlike `key_at`, this has a value everywhere, so a proof needn't assume that it returns.
spec fn part_at(previous: Map<Text, Size>, at: Int) -> Str {
  if previous.entry_list().get(at) is some(entry) { entry.key } else { "" }
}

// Every part but the first replaces an earlier one.
spec fn is_tree(replacements: Replacements, start: Str, previous: Map<Text, Size>) -> Bool {
  previous.size > 0 and part_at(previous, 0) == start and every i in 1..previous.size {
    previous.value_at(i) < i
      and is_step(replacements, part_at(previous, previous.value_at(i)), part_at(previous, i))
  }
}

// The replacements of the first `count` parts have all been found.
spec fn is_closed(replacements: Replacements, previous: Map<Text, Size>, count: Int) -> Bool {
  every part, _ in previous {
    replacements.entries.has(part)
      and if (previous.position(part) else 0) < count {
        every newer in replacements.entries[part].replaced_by { previous.has(newer) }
      }
  }
}

// Each part is one step deeper than the part that it was found to replace.
spec fn are_depths(previous: Map<Text, Size>, depths: [Int]) -> Bool {
  depths.size == previous.size and every i, depth in depths {
    if i == 0 {
      depth == 0
    } else {
      previous.value_at(i) < i and depth == depths[previous.value_at(i)] + 1
    }
  }
}

// A replacement for one of the first `count` parts is at most one step deeper than that part.
spec fn has_no_shortcut(
  replacements: Replacements,
  previous: Map<Text, Size>,
  depths: [Int],
  count: Int,
) -> Bool {
  depths.size == previous.size and every i in 0..previous.size {
    every j in 0..previous.size {
      if i < count and is_step(replacements, part_at(previous, i), part_at(previous, j)) {
        depths[j] <= depths[i] + 1
      }
    }
  }
}

// The parts are in order of depth, and none is more than a step deeper than those from `at` on.
spec fn is_breadth_first(depths: [Int], at: Int) -> Bool {
  every j in 0..depths.size {
    0 <= depths[j] <= j and every i in 0..j {
      depths[i] <= depths[j] and (i < at or depths[j] <= depths[i] + 1)
    }
  }
}

// The search is breadth first, so that each chain is as short as it can be.
pub fn StandIns.find(replacements: Replacements, start: Str) -> StandIns {
  require replacements.entries.has(start)
  claim result.start == start and identical(result.source, replacements)

  var previous = Map<Text, Size>()
  previous[start] = 0
  var depths: List<Int> = [0]
  for at in 0..replacements.entries.size {
    invariant at <= previous.size
    invariant is_tree(replacements, start, previous), is_closed(replacements, previous, at)
    invariant are_depths(previous, depths), is_breadth_first(depths, at)
    invariant has_no_shortcut(replacements, previous, depths, at)

    if at == previous.size { break }
    older = copy previous.key_at(at)
    for done, newer in replacements.entries[older].replaced_by {
      invariant at < previous.size and previous.key_at(at) == older
      invariant is_tree(replacements, start, previous), is_closed(replacements, previous, at)
      invariant are_depths(previous, depths), is_breadth_first(depths, at)
      invariant has_no_shortcut(replacements, previous, depths, at)
      invariant every i in 0..done { previous.has(replacements.entries[older].replaced_by[i]) }

      if not previous.has(newer) {
        previous[newer] = at
        depths.push(depths[at] + 1)
      }
    }
  }

  // Each stand-in has an entry, so the loop didn't stop before the last of them.
  proof pigeonhole(previous.keys(), part => part, replacements.entries.keys())
  StandIns { start, source: proof_only(replacements), previous, depths }
}

pub fn StandIns.has(self, part: Str) -> Bool { @previous.has(part) }

pub spec fn StandIns.depth_of(self, part: Str) -> Int {
  @depths.get(@previous.position(part) else -1) else -1
}

// Returns the number of steps in `chain_to(part)`, without building that chain.
pub fn StandIns.steps_to(self, part: Str) -> Int {
  require @has(part)
  claim result == @depth_of(part)

  @depths[@previous.position(part) else never]
}

// Returns the chain from the start to one of its stand-ins, oldest first.
pub fn StandIns.chain_to(self, part: Str) -> List<Text> {
  require @has(part)
  claim is_chain(@source, result, @start, part), is_shortest(@source, result, @start, part)
  claim result.size == @depth_of(part) + 1

  last = @previous.position(part) else never
  var at = last, parts: List<Text> = [part]

  // Each step goes to an earlier position, so no chain is longer than this.
  for steps in 0..last {
    invariant at <= last - steps, parts.size + @depths[at] == @depths[last] + 1
    invariant at < @previous.size
      and parts.size > 0
      and parts[0] == part
      and parts[parts.size - 1] == @previous.key_at(at)

    // The chain is built from its newest part, and turned round at the end.
    invariant every i in 1..parts.size { is_step(@source, parts[i], parts[i - 1]) }

    if at == 0 { break }
    at = @previous.value_at(at)
    parts.push(@previous.key_at(at))
  }

  prove every other: List<Text> {
    if is_chain(@source, other, @start, part) { parts.size <= other.size }
  } by {
    chain_is_no_shorter(self, other, part)
  }

  parts.reverse()
  parts
}

// No part that a chain leads to is overlooked.
pub proof fn chain_ends_at_stand_in(stand_ins: StandIns, parts: [Text], to: Str) {
  require is_chain(stand_ins.source, parts, stand_ins.start, to)
  claim stand_ins.has(to)
}

// Any chain to a part has at least as many steps as the one that was found.
pub proof fn chain_is_no_shorter(stand_ins: StandIns, parts: [Text], to: Str) {
  require is_chain(stand_ins.source, parts, stand_ins.start, to)
  claim stand_ins.has(to) and stand_ins.depth_of(to) < parts.size
  decreases parts.size

  if parts.size > 1 {
    chain_is_no_shorter(stand_ins, parts[..parts.size - 1], parts[parts.size - 2])
  }
}

// A chain never comes back to a part, and the catalog never lists one of its earlier parts as a
// replacement for a later one.
pub spec fn only_moves_forward(replacements: Replacements, parts: [Text]) -> Bool {
  every later in 0..parts.size {
    every earlier in 0..later {
      parts[earlier] != parts[later] and not is_step(replacements, parts[later], parts[earlier])
    }
  }
}

pub proof fn chain_moves_forward(replacements: Replacements, parts: [Text], from: Str, to: Str) {
  require is_chain(replacements, parts, from, to)
  claim only_moves_forward(replacements, parts)

  prove every later in 0..parts.size {
    every earlier in 0..later {
      rank(replacements.entries, parts[later]) < rank(replacements.entries, parts[earlier])
    }
  }
}

// The entries include all that they lead to, so a route that starts among them never leaves them.
pub proof fn route_is_chain(replacements: Replacements, route: [Text]) {
  require route.size > 0 and replacements.entries.has(route[0])
  require every i in 1..route.size {
    if replacements.entries.has(route[i - 1]) { is_step(replacements, route[i - 1], route[i]) }
  }

  claim is_chain(replacements, route, route[0], route[route.size - 1])
}
