// Gives each requirement an installed part of its own, where that can be done.
//
// Requirements and installed parts are both known by their positions. `candidates` has, for each
// requirement, the installed parts that could meet it. Taking the first free one isn't enough,
// since it may be the only one that meets a later requirement. So this finds a maximum matching.

// Says that `chosen` gives each requirement one of its candidates or none, and uses no part twice.
pub spec fn is_choice(candidates: [List<Size>], chosen: [Size?]) -> Bool {
  chosen.size == candidates.size
    and (every i, choice in chosen {
      if choice is some(part) { candidates[i].has(part) }
    })
    and every i in 0..chosen.size {
      every j in 0..i { chosen[i] is none or chosen[i] != chosen[j] }
    }
}

pub spec fn met_count(chosen: [Size?]) -> Int { chosen.count(choice => choice is not none) }

pub spec fn meets_most(candidates: [List<Size>], chosen: [Size?]) -> Bool {
  every other: List<Size?> {
    if is_choice(candidates, other) { met_count(other) <= met_count(chosen) }
  }
}

// Returns the part for each requirement, or none for as few of them as possible. A requirement that
// can have an exact part gets it before any other requirement can.
//
// It's inline so that the indexes in a caller's `is_exact` are proved in the projects that add us.
pub inline fn assign(
  candidates: [List<Size>],
  part_count: Size,
  is_exact: fn(Size, Size) -> Bool,
) -> List<Size?> {
  proved require are_in_range(candidates, part_count)
  claim is_choice(candidates, result), meets_most(candidates, result)
  claim every i, choice in result {
    if choice is none {
      every part in candidates[i] { result.has(some(part)) }
    }
  }

  var matching = Matching {
    chosen: List.filled(candidates.size, none),
    holders: List.filled(part_count, none),
  }

  for requirement, parts in candidates {
    free = parts.first_where(part => matching.holders[part] is none and is_exact(requirement, part))
    if free is some(part) { _ = matching.give(requirement, part) }
  }

  var stuck = Set<Size>()
  for requirement in 0..candidates.size {
    invariant matching.is_valid(candidates), matching.are_stuck(candidates, stuck)
    invariant every i in 0..requirement { matching.chosen[i] is not none or stuck.has(i) }

    if matching.chosen[requirement] is none {
      matching.make_room(candidates, requirement, edit stuck)
    }
  }

  prove every other: List<Size?> {
    if is_choice(candidates, other) { met_count(other) <= met_count(matching.chosen) }
  } by {
    none_meets_more(matching, candidates, stuck, other)
  }

  matching.chosen
}

pub spec fn are_in_range(candidates: [List<Size>], part_count: Int) -> Bool {
  every parts in candidates {
    every part in parts { part < part_count }
  }
}

// The part that each requirement has, and the requirement that has each part.
type Matching { chosen: List<Size?>, holders: List<Size?> }

spec fn Matching.is_valid(self, candidates: [List<Size>]) -> Bool {
  @chosen.size == candidates.size
    and are_in_range(candidates, @holders.size)
    and (every i, choice in @chosen {
      if choice is some(part) {
        candidates[i].has(part) and part < @holders.size and @holders[part] == i
      }
    })
    and every part, holder in @holders {
      if holder is some(i) { i < @chosen.size and @chosen[i] == part }
    }
}

// Gives a free part to a requirement, and returns the part that it gives up.
fn Matching.give(edit self, requirement: Size, part: Size) -> Size? {
  proved require requirement < @chosen.size, part < @holders.size
  proved require if @chosen[requirement] is some(held) { held < @holders.size }

  given_up = replace(edit @chosen[requirement], part)
  if given_up is some(freed) { @holders[freed] = none }
  @holders[part] = requirement
  given_up
}

// Finds a part for `start`, moving other requirements to other parts if it has to.
//
// If there's no way, none of the requirements that it tried can ever make room, so it adds them to
// `stuck`. Trying them again would take cubic time on an assembly that lacks many fasteners.
fn Matching.make_room(edit self, candidates: [List<Size>], start: Size, edit stuck: Set<Size>) {
  proved require @is_valid(candidates), @are_stuck(candidates, stuck)
  proved require start < @chosen.size, @chosen[start] is none
  claim @is_valid(candidates) and @keeps_all_of(old self)
  claim @are_stuck(candidates, stuck), every requirement in old stuck { stuck.has(requirement) }
  claim @chosen[start] is not none or stuck.has(start)

  // The requirements that might move, each with the position here of one that wants its part.
  var movers = Map<Size, Size>()
  movers[start] = 0
  for at in 0..candidates.size {
    invariant at <= movers.size
    invariant every mover, _ in movers { mover == start or not stuck.has(mover) }
    invariant identical(self, old self), @is_search(candidates, movers), movers.key_at(0) == start
    invariant every i in 0..at { @are_held_by(candidates[movers.key_at(i)], movers, stuck) }

    if at == movers.size { break }
    requirement = movers.key_at(at)
    for done, part in candidates[requirement] {
      invariant every mover, _ in movers { mover == start or not stuck.has(mover) }
      invariant at < movers.size and movers.key_at(at) == requirement
      invariant identical(self, old self), @is_search(candidates, movers), movers.key_at(0) == start
      invariant every i in 0..at { @are_held_by(candidates[movers.key_at(i)], movers, stuck) }
      invariant @are_held_by(candidates[requirement][..done], movers, stuck)

      holder = @holders[part] else {
        @move_along(candidates, movers, at, part)
        return
      }

      if not stuck.has(holder) and not movers.has(holder) { movers[holder] = at }
    }
  }

  // Each mover is a different requirement, so the loop didn't stop before the last of them.
  proof pigeonhole_in_range(movers.keys(), mover => mover, 0, candidates.size)
  stuck.extend(movers.keys())
}

spec fn Matching.keeps_all_of(self, before: Matching) -> Bool {
  @chosen.size == before.chosen.size
    and @holders.size == before.holders.size
    and (every i, choice in before.chosen { choice is none or @chosen[i] is not none })
    and every part, holder in before.holders { holder is none or @holders[part] is not none }
}

spec fn Matching.keeps_other_holders_of(self, before: Matching, movers: Map<Size, Size>) -> Bool {
  @holders.size == before.holders.size and every part, holder in before.holders {
    if holder is some(requirement) and not movers.has(requirement) { @holders[part] == holder }
  }
}

// The stuck requirements hold all of each other's candidates, so none of them can make room.
spec fn Matching.are_stuck(self, candidates: [List<Size>], stuck: Set<Size>) -> Bool {
  every requirement in stuck {
    requirement < candidates.size and every part in candidates[requirement] {
      part < @holders.size and @holders[part] is some(holder) and stuck.has(holder)
    }
  }
}

spec fn Matching.are_held_by(
  self,
  parts: [Size],
  movers: Map<Size, Size>,
  stuck: Set<Size>,
) -> Bool {
  every part in parts {
    part < @holders.size
      and @holders[part] is some(holder)
      and (movers.has(holder) or stuck.has(holder))
  }
}

// The first mover has no part, and each of the others has one that an earlier mover could use.
spec fn Matching.is_search(self, candidates: [List<Size>], movers: Map<Size, Size>) -> Bool {
  movers.size > 0
    and @chosen.size == candidates.size
    and (every i in 0..movers.size { movers.key_at(i) < @chosen.size })
    and @chosen[movers.key_at(0)] is none
    and every i in 1..movers.size {
      movers.value_at(i) < i
        and @chosen[movers.key_at(i)] is some(part)
        and candidates[movers.key_at(movers.value_at(i))].has(part)
    }
}

// Gives a free part to the mover at `last`, its old part to the mover that wanted that, and so on.
fn Matching.move_along(
  edit self,
  candidates: [List<Size>],
  movers: Map<Size, Size>,
  last: Size,
  free: Size,
) {
  proved require @is_valid(candidates), @is_search(candidates, movers), last < movers.size
  proved require candidates[movers.key_at(last)].has(free), @holders[free] is none
  claim @is_valid(candidates) and @keeps_all_of(old self) and @chosen[movers.key_at(0)] is not none
  claim @keeps_other_holders_of(old self, movers)

  var at = last, part = free

  // Each move goes to an earlier mover, and the first has no part to give up, which ends the loop.
  for moves in 0..last + 1 {
    invariant at <= last - moves
    invariant @is_valid(candidates), at < movers.size, @holders.size == old @holders.size
    invariant candidates[movers.key_at(at)].has(part), @holders[part] is none
    invariant every i in 0..=at { @chosen[movers.key_at(i)] == (old @chosen)[movers.key_at(i)] }

    part = @give(movers.key_at(at), part) else return
    at = movers.value_at(at)
  }
}

// No other choice meets more requirements, once every one that lacks a part is stuck.
proof fn none_meets_more(
  matching: Matching,
  candidates: [List<Size>],
  stuck: Set<Size>,
  other: [Size?],
) {
  require matching.is_valid(candidates), matching.are_stuck(candidates, stuck)
  require every i, choice in matching.chosen { choice is not none or stuck.has(i) }
  require is_choice(candidates, other)
  claim met_count(other) <= met_count(matching.chosen)

  theirs = met_requirements(other)
  ours = met_requirements(matching.chosen)

  // Each requirement that `other` meets has a counterpart that the matching meets.
  prove every i in theirs { ours.has(counterpart(matching, stuck, other, i)) }

  // No two have the same counterpart, so the matching meets at least as many.
  prove every i in theirs {
    every j in theirs {
      i == j or counterpart(matching, stuck, other, i) != counterpart(matching, stuck, other, j)
    }
  }

  pigeonhole(theirs, i => counterpart(matching, stuck, other, i), ours)
}

spec fn met_requirements(chosen: [Size?]) -> [Int] {
  claim result.size == met_count(chosen), result.all_distinct(i => i)
  claim every i in result { 0 <= i < chosen.size and chosen[i] is not none }
  claim every i, choice in chosen { choice is none or result.has(i) }

  if chosen.size == 0 { return [] }
  last = chosen.size - 1
  met_requirements(chosen[..last]) + if chosen[last] is none { [] } else { [last] }
}

// For a stuck requirement, that's the holder of the part which `other` gives it. Any other
// requirement is its own counterpart.
spec fn counterpart(matching: Matching, stuck: Set<Size>, other: [Size?], requirement: Int) -> Int {
  if 0 <= requirement < other.size
      and Size.of(requirement) is some(key)
      and stuck.has(key)
      and other[requirement] is some(part)
      and part < matching.holders.size
      and matching.holders[part] is some(holder) {
    holder
  } else {
    requirement
  }
}
