// Gives each requirement an installed part of its own, where that can be done.
//
// Requirements and installed parts are both known by their positions. Taking the first free part
// that fits isn't enough, since it may be the only one that meets a later requirement. So this
// finds a maximum matching. The copies of a number are all alike, so its search goes from group to
// group, and takes no longer for a thousand rivets than for one.

import ./groups { Groups }
import ./holders { Holders }

// `candidates` has, for each required group, the installed groups whose parts could meet it.
pub data Puzzle { required: read Groups, installed: read Groups, candidates: [List<Size>] }

pub spec fn Puzzle.is_valid(self) -> Bool {
  @candidates.size == @required.members.size and every groups in @candidates {
    every group in groups { group < @installed.members.size }
  }
}

pub spec fn Puzzle.fits(self, requirement: Int, part: Int) -> Bool {
  0 <= requirement < @required.group_of.size
    and 0 <= part < @installed.group_of.size
    and @required.group_of[requirement] < @candidates.size
    and @candidates[@required.group_of[requirement]].has(@installed.group_of[part])
}

// Says that `chosen` gives each requirement a part that fits or none, and uses no part twice.
pub spec fn is_choice(puzzle: Puzzle, chosen: [Size?]) -> Bool {
  chosen.size == puzzle.required.group_of.size
    and (every i, choice in chosen {
      if choice is some(part) { puzzle.fits(i, part) }
    })
    and every i in 0..chosen.size {
      every j in 0..i { chosen[i] is none or chosen[i] != chosen[j] }
    }
}

pub spec fn met_count(chosen: [Size?]) -> Int { chosen.count(choice => choice is not none) }

pub spec fn meets_most(puzzle: Puzzle, chosen: [Size?]) -> Bool {
  every other: List<Size?> {
    if is_choice(puzzle, other) { met_count(other) <= met_count(chosen) }
  }
}

// Returns the part for each requirement, or none for as few of them as possible. A requirement that
// can have a part with its own number gets it before any other requirement can.
pub fn assign(puzzle: Puzzle) -> List<Size?> {
  proved require puzzle.is_valid()
  claim is_choice(puzzle, result), meets_most(puzzle, result)
  claim every i, choice in result {
    every part: Size {
      if choice is none and puzzle.fits(i, part) { result.has(some(part)) }
    }
  }

  var matching = Matching {
    chosen: List.filled(puzzle.required.group_of.size, none),
    taken: List.filled(puzzle.installed.members.size, 0),
    holders: List.filled_by(puzzle.installed.members.size, _ => Holders()),
  }

  matching.give_own_numbers(puzzle)

  var stuck = Set<Size>()
  for requirement, group in puzzle.required.group_of {
    // A stuck group can never make room, whatever moves later.
    invariant matching.are_stuck(puzzle, stuck)

    // Each requirement so far is met, or its group is stuck.
    invariant every i in 0..requirement {
      matching.chosen[i] is not none or stuck.has(puzzle.required.group_of[i])
    }

    if matching.chosen[requirement] is none and not stuck.has(group) {
      matching.make_room(puzzle, requirement, edit stuck)
    }
  }

  prove every other: List<Size?> {
    if is_choice(puzzle, other) { met_count(other) <= met_count(matching.chosen) }
  } by {
    none_meets_more(matching, puzzle, stuck, other)
  }

  matching.chosen
}

type Matching {
  // The part that each requirement has.
  chosen: List<Size?>,
  // For each installed group, how many of its parts have been given out. They go in order.
  taken: List<Size>,
  // For each installed group, the requirements that have its parts.
  holders: List<Holders>,
}

spec fn Matching.is_valid(self, puzzle: Puzzle) -> Bool {
  puzzle.is_valid()
    and is_choice(puzzle, @chosen)
    and @taken.size == puzzle.installed.members.size
    and @holders.size == puzzle.installed.members.size
    and (every i, choice in @chosen {
      if choice is some(part) {
        @holders[puzzle.installed.group_of[part]].has(puzzle.required.group_of[i], Size(i))
      }
    })
    and every candidate in 0..@holders.size {
      every group: Size {
        every i: Size {
          if @holders[candidate].has(group, i) {
            i < @chosen.size
              and puzzle.required.group_of[i] == group
              and @chosen[i] is some(part)
              and puzzle.installed.group_of[part] == candidate
          }
        }
      }
    }
}

// The parts that are held are the first `taken` of each group.
spec fn Matching.is_tallied(self, puzzle: Puzzle) -> Bool {
  @taken.size == puzzle.installed.members.size and every group, count in @taken {
    every i, part in puzzle.installed.members.value_at(group) {
      @chosen.has(some(part)) == (i < count)
    }
  }
}

fn Matching.next_free(self, puzzle: Puzzle, group: Size) -> Size? {
  proved require @is_tallied(puzzle), group < @taken.size
  claim result == puzzle.installed.members.value_at(group).get(@taken[group])
  claim if result is some(part) {
    part < puzzle.installed.group_of.size
      and puzzle.installed.group_of[part] == group
      and not @chosen.has(some(part))
  }

  puzzle.installed.members.value_at(group).get(@taken[group])
}

fn Matching.give_own_numbers(edit self, puzzle: Puzzle) {
  proved require @is_valid(puzzle), @is_tallied(puzzle), every choice in @chosen { choice is none }
  claim @is_valid(puzzle), @is_tallied(puzzle)

  for requirement, group in puzzle.required.group_of {
    invariant @is_valid(puzzle), @is_tallied(puzzle)
    invariant every i in requirement..@chosen.size { @chosen[i] is none }

    own = puzzle.installed.members.position(puzzle.required.members.key_at(group)) else continue
    if puzzle.candidates[group].has(own) and @next_free(puzzle, own) is some(part) {
      _ = @give(puzzle, requirement, part)
      @taken[own] += 1
    }
  }
}

// Gives a free part to a requirement, and returns the part that it gives up.
fn Matching.give(edit self, puzzle: Puzzle, requirement: Size, part: Size) -> Size? {
  proved require @is_valid(puzzle), puzzle.fits(requirement, part), not @chosen.has(some(part))
  claim @is_valid(puzzle), @taken == old @taken, result == (old @chosen)[requirement]
  claim @chosen.size == (old @chosen).size and every i, choice in @chosen {
    choice == if i == requirement { some(part) } else { (old @chosen)[i] }
  }

  claim every other: Size {
    @chosen.has(some(other))
      == (other == part or ((old @chosen).has(some(other)) and result != other))
  }

  group = puzzle.required.group_of[requirement]
  given_up = replace(edit @chosen[requirement], part)
  if given_up is some(freed) {
    @holders[puzzle.installed.group_of[freed]].remove(group, requirement)
  }

  @holders[puzzle.installed.group_of[part]].add(group, requirement)
  given_up
}

// A requirement that might move to another part, and the position of a mover that wants its own.
type Mover { requirement: Size, wanted_by: Size }

// A search has one mover for each required group that it has reached.
type Movers = Map<Size, Mover>

// Finds a part for `start`, moving other requirements to other parts if it has to.
//
// If there's no way, none of the groups that it tried can ever make room, so it adds them to
// `stuck`, and no later search tries them again.
fn Matching.make_room(edit self, puzzle: Puzzle, start: Size, edit stuck: Set<Size>) {
  proved require @is_valid(puzzle), @is_tallied(puzzle), @are_stuck(puzzle, stuck)
  proved require start < @chosen.size, @chosen[start] is none
  proved require not stuck.has(puzzle.required.group_of[start])
  claim @is_valid(puzzle), @is_tallied(puzzle), @meets_all_of(old self)
  claim @are_stuck(puzzle, stuck), every group in old stuck { stuck.has(group) }
  claim @chosen[start] is not none or stuck.has(puzzle.required.group_of[start])

  var movers = Movers(), tried = Set<Size>()
  movers[puzzle.required.group_of[start]] = Mover { requirement: start, wanted_by: 0 }
  for at in 0..puzzle.candidates.size {
    invariant at <= movers.size, identical(self, old self), identical(stuck, old stuck)
    invariant @is_search(puzzle, movers, stuck), movers.value_at(0).requirement == start
    invariant @are_held_by(puzzle, tried, movers, stuck)
    invariant every i in 0..at {
      every candidate in puzzle.candidates[movers.key_at(i)] { tried.has(candidate) }
    }

    if at == movers.size { break }
    group = movers.key_at(at)
    for done, candidate in puzzle.candidates[group] {
      invariant at < movers.size and movers.key_at(at) == group, identical(self, old self)
      invariant @is_search(puzzle, movers, stuck), movers.value_at(0).requirement == start
      invariant @are_held_by(puzzle, tried, movers, stuck)
      invariant every i in 0..at {
        every other in puzzle.candidates[movers.key_at(i)] { tried.has(other) }
      }

      invariant every i in 0..done { tried.has(puzzle.candidates[group][i]) }

      if tried.has(candidate) { continue }
      if @next_free(puzzle, candidate) is some(part) {
        @move_along(puzzle, movers, at, part)
        @taken[candidate] += 1
        return
      }

      @add_movers(puzzle, edit movers, at, candidate, stuck)
      tried.add(candidate)
    }
  }

  // Each mover is from a different group, so the loop didn't stop before the last of them.
  proof pigeonhole_in_range(movers.keys(), group => group, 0, puzzle.candidates.size)
  stuck.extend(movers.keys())
}

// The mover at `at` wants a part from `candidate`, so each group that holds one might move.
fn Matching.add_movers(
  self,
  puzzle: Puzzle,
  edit movers: Movers,
  at: Size,
  candidate: Size,
  stuck: Set<Size>,
) {
  proved require @is_valid(puzzle), @is_search(puzzle, movers, stuck), at < movers.size
  proved require puzzle.candidates[movers.key_at(at)].has(candidate)
  claim @is_search(puzzle, movers, stuck), extends(movers, old movers)
  claim every group, _ in @holders[candidate].by_group { movers.has(group) or stuck.has(group) }

  for group, requirements in @holders[candidate].by_group {
    invariant @is_search(puzzle, movers, stuck), extends(movers, old movers)

    if not stuck.has(group) and not movers.has(group) {
      requirement = requirements.key_at(0)
      prove @holders[candidate].has(group, requirement)
      movers[group] = Mover { requirement, wanted_by: at }
    }
  }
}

spec fn extends(movers: Movers, before: Movers) -> Bool {
  before.size <= movers.size
    and (every group, _ in before { movers.has(group) })
    and every i in 0..before.size {
      movers.key_at(i) == before.key_at(i) and movers.value_at(i) == before.value_at(i)
    }
}

spec fn Matching.meets_all_of(self, before: Matching) -> Bool {
  @chosen.size == before.chosen.size
    and every i, choice in before.chosen { choice is none or @chosen[i] is not none }
}

// The stuck groups hold all the parts that would fit them, so none of them can make room.
spec fn Matching.are_stuck(self, puzzle: Puzzle, stuck: Set<Size>) -> Bool {
  every i, group in puzzle.required.group_of {
    every part in 0..puzzle.installed.group_of.size {
      if stuck.has(group) and puzzle.fits(i, part) {
        any holder in 0..@chosen.size {
          @chosen[holder] == part and stuck.has(puzzle.required.group_of[holder])
        }
      }
    }
  }
}

// Every part in the installed groups that were tried is held by a mover's group, or a stuck one.
spec fn Matching.are_held_by(
  self,
  puzzle: Puzzle,
  tried: Set<Size>,
  movers: Movers,
  stuck: Set<Size>,
) -> Bool {
  every part, candidate in puzzle.installed.group_of {
    if tried.has(candidate) {
      any holder, group in puzzle.required.group_of {
        @chosen[holder] == part and (movers.has(group) or stuck.has(group))
      }
    }
  }
}

spec fn Matching.is_search(self, puzzle: Puzzle, movers: Movers, stuck: Set<Size>) -> Bool {
  @are_movers(puzzle, movers) and every group, _ in movers { not stuck.has(group) }
}

// The first mover has no part, and each of the others has one that an earlier mover could use.
spec fn Matching.are_movers(self, puzzle: Puzzle, movers: Movers) -> Bool {
  movers.size > 0
    and @chosen.size == puzzle.required.group_of.size
    and (every i in 0..movers.size {
      movers.value_at(i).requirement < @chosen.size
        and puzzle.required.group_of[movers.value_at(i).requirement] == movers.key_at(i)
    })
    and @chosen[movers.value_at(0).requirement] is none
    and every i in 1..movers.size {
      movers.value_at(i).wanted_by < i
        and @chosen[movers.value_at(i).requirement] is some(part)
        and puzzle.fits(movers.value_at(movers.value_at(i).wanted_by).requirement, part)
    }
}

// Gives a free part to the mover at `last`, its old part to the mover that wanted that, and so on.
fn Matching.move_along(edit self, puzzle: Puzzle, movers: Movers, last: Size, free: Size) {
  proved require @is_valid(puzzle), @are_movers(puzzle, movers), last < movers.size
  proved require puzzle.fits(movers.value_at(last).requirement, free), not @chosen.has(some(free))
  claim @is_valid(puzzle), @meets_all_of(old self), @taken == old @taken
  claim @chosen[movers.value_at(0).requirement] is not none
  claim every i, group in puzzle.required.group_of {
    movers.has(group) or @chosen[i] == (old @chosen)[i]
  }

  claim every other: Size {
    @chosen.has(some(other)) == (other == free or (old @chosen).has(some(other)))
  }

  var at = last, part = free

  // Each move goes to an earlier mover, and the first has no part to give up, which ends the loop.
  for moves in 0..last + 1 {
    invariant at <= last - moves

    // The part that's being passed along is free, and fits the mover that's next.
    invariant puzzle.fits(movers.value_at(at).requirement, part), not @chosen.has(some(part))
    invariant every i in 0..=at {
      @chosen[movers.value_at(i).requirement] == (old @chosen)[movers.value_at(i).requirement]
    }

    invariant every i, group in puzzle.required.group_of {
      movers.has(group) or @chosen[i] == (old @chosen)[i]
    }

    invariant every other: Size {
      (other == part or @chosen.has(some(other)))
        == (other == free or (old @chosen).has(some(other)))
    }

    mover = movers.value_at(at)
    part = @give(puzzle, mover.requirement, part) else return
    at = mover.wanted_by
  }
}

// No other choice meets more requirements, once every one that lacks a part is stuck.
proof fn none_meets_more(matching: Matching, puzzle: Puzzle, stuck: Set<Size>, other: [Size?]) {
  require matching.is_valid(puzzle), matching.are_stuck(puzzle, stuck)
  require every i, choice in matching.chosen {
    choice is not none or stuck.has(puzzle.required.group_of[i])
  }

  require is_choice(puzzle, other)
  claim met_count(other) <= met_count(matching.chosen)

  theirs = met_requirements(other)
  ours = met_requirements(matching.chosen)

  // Each requirement that `other` meets has a counterpart that the matching meets.
  prove every i in theirs { ours.has(counterpart(matching, puzzle, stuck, other, i)) }

  // No two have the same counterpart, so the matching meets at least as many.
  prove every i in theirs {
    every j in theirs {
      i == j
        or counterpart(matching, puzzle, stuck, other, i)
          != counterpart(matching, puzzle, stuck, other, j)
    }
  }

  pigeonhole(theirs, i => counterpart(matching, puzzle, stuck, other, i), ours)
}

spec fn met_requirements(chosen: [Size?]) -> [Int] {
  claim result.size == met_count(chosen), result.all_distinct(i => i)
  claim every i in result { 0 <= i < chosen.size and chosen[i] is not none }
  claim every i, choice in chosen { choice is none or result.has(i) }

  if chosen.size == 0 { return [] }
  last = chosen.size - 1
  met_requirements(chosen[..last]) + if chosen[last] is none { [] } else { [last] }
}

// For a stuck requirement, that's the holder of the part which `other` gives it. Any other
// requirement is its own counterpart.
spec fn counterpart(
  matching: Matching,
  puzzle: Puzzle,
  stuck: Set<Size>,
  other: [Size?],
  requirement: Int,
) -> Int {
  if puzzle.required.group_of.get(requirement) is some(group)
      and stuck.has(group)
      and requirement < other.size
      and matching.chosen.find(other[requirement]) is some(holder) {
    holder
  } else {
    requirement
  }
}
