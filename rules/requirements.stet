// Matches a list of required parts with the parts on one assembly.

import ./assignment { Puzzle, assign, is_choice, met_count }
import ./chains {
  StandIns, chain_ends_at_stand_in, chain_moves_forward, is_chain, is_shortest, only_moves_forward,
}
import ./groups { Groups }
import ./index { Holdings }
import ./replacements { Replacements }
import ./report { Chain, Finding }

// Says all that has to be true of the findings for a list of required parts.
pub spec fn are_right_findings(
  replacements: Replacements,
  required: [Text],
  installed: [Text],
  unsafe: [Text],
  findings: [Finding],
) -> Bool {
  are_sound(replacements, required, installed, unsafe, findings)
    and count_no_part_twice(findings)
    and are_complete(replacements, required, installed, unsafe, findings)
    and miss_fewest(replacements, required, installed, unsafe, findings)
}

// Says that a chain leads from a required part to an installed one that isn't unsafe.
spec fn meets(
  replacements: Replacements,
  part: Str,
  installed: [Text],
  unsafe: [Text],
  chain: Chain,
) -> Bool {
  chain.position < installed.size
    and not unsafe.has(installed[chain.position])
    and is_chain(replacements, chain.parts, part, installed[chain.position])
}

// Says that these chains meet every required part, each with a different installed part.
spec fn satisfy(
  replacements: Replacements,
  required: [Text],
  installed: [Text],
  unsafe: [Text],
  chains: [Chain],
) -> Bool {
  chains.size == required.size
    and (every i in 0..chains.size {
      meets(replacements, required[i], installed, unsafe, chains[i])
    })
    and every i in 0..chains.size {
      every j in 0..i { chains[i].position != chains[j].position }
    }
}

// Says that each finding is about its own required part, and that each chain holds, and is as
// short as any other to the same part.
pub spec fn are_sound(
  replacements: Replacements,
  required: [Text],
  installed: [Text],
  unsafe: [Text],
  findings: [Finding],
) -> Bool {
  findings.size == required.size and every i, finding in findings {
    match finding {
      :met(chain) => meets(replacements, required[i], installed, unsafe, chain)
        and only_moves_forward(replacements, chain.parts)
        and is_shortest(replacements, chain.parts, required[i], installed[chain.position])
      :missing(part) => part == required[i]
    }
  }
}

pub spec fn count_no_part_twice(findings: [Finding]) -> Bool {
  every i in 0..findings.size {
    every j in 0..i {
      if findings[i] is :met(a) and findings[j] is :met(b) { a.position != b.position }
    }
  }
}

// Says that a part is only called missing if no choice of chains would meet every required part,
// and if every installed part that could stand in for it meets another requirement.
spec fn are_complete(
  replacements: Replacements,
  required: [Text],
  installed: [Text],
  unsafe: [Text],
  findings: [Finding],
) -> Bool {
  every finding in findings {
    if finding is :missing(part) {
      (every chains: List<Chain> {
        not satisfy(replacements, required, installed, unsafe, chains)
      })
        and every chain: Chain {
          if meets(replacements, part, installed, unsafe, chain) {
            is_used(findings, chain.position)
          }
        }
    }
  }
}

// Says that these chains meet some of the required parts, each with a different installed part.
pub spec fn partly_satisfy(
  replacements: Replacements,
  required: [Text],
  installed: [Text],
  unsafe: [Text],
  chains: [Chain?],
) -> Bool {
  chains.size == required.size and every i in 0..chains.size {
    if chains[i] is some(chain) {
      meets(replacements, required[i], installed, unsafe, chain)
        and every j in 0..i { chains[j]?.position != chain.position }
    }
  }
}

// Says that no choice of chains would meet more of the required parts.
spec fn miss_fewest(
  replacements: Replacements,
  required: [Text],
  installed: [Text],
  unsafe: [Text],
  findings: [Finding],
) -> Bool {
  every chains: List<Chain?> {
    if partly_satisfy(replacements, required, installed, unsafe, chains) {
      chains.count(chain => chain is not none) <= findings.count(finding => finding is :met(_))
    }
  }
}

spec fn is_used(findings: [Finding], position: Size) -> Bool {
  any finding in findings { finding is :met(chain) and chain.position == position }
}

// An unsafe part meets no requirement, but a chain may pass through its number.
pub fn findings_for(held: Holdings, required: Groups, unsafe: Groups) -> List<Finding> {
  spec source = held.index.source
  spec installed = held.installed.parts

  proved require held.index.has_all(required.parts)
  claim are_right_findings(source, required.parts, installed, unsafe.parts, result)

  chosen = choose(held, required, unsafe)
  var findings = List<Finding>()
  for i, choice in chosen {
    invariant findings.size == i
      and are_sound(source, required.parts[..i], installed, unsafe.parts, findings)
    invariant every j in 0..i { position_of(findings[j]) == chosen[j] }

    findings.push(finding_for(held, required.part_at(i), unsafe, choice))
  }

  // What's known about the positions carries over to the findings.
  prove findings.count(finding => finding is :met(_)) == met_count(chosen)
  prove every choice in chosen {
    if choice is some(position) { is_used(findings, position) }
  }

  findings
}

spec fn position_of(finding: Finding) -> Size? {
  if finding is :met(chain) { chain.position } else { none }
}

// Returns the position of the installed part that's to meet each requirement.
fn choose(held: Holdings, required: Groups, unsafe: Groups) -> List<Size?> {
  spec source = held.index.source
  spec installed = held.installed.parts

  proved require held.index.has_all(required.parts)
  claim result.size == required.parts.size and every i, choice in result {
    if choice is some(position) {
      position < installed.size
        and can_meet(held.index.stand_ins[required.parts[i]], unsafe, installed[position])
        and every j in 0..i { result[j] != choice }
    }
  }

  claim every i, choice in result {
    every chain: Chain {
      if choice is none and meets(source, required.parts[i], installed, unsafe.parts, chain) {
        result.has(some(chain.position))
      }
    }
  }

  claim every chains: List<Chain?> {
    if partly_satisfy(source, required.parts, installed, unsafe.parts, chains) {
      chains.count(chain => chain is not none) <= met_count(result)
    }
  }

  claim every chains: List<Chain> {
    if satisfy(source, required.parts, installed, unsafe.parts, chains) {
      every choice in result { choice is not none }
    }
  }

  candidates = all_candidates(held, required, unsafe)
  puzzle = Puzzle { required, installed: held.installed, candidates }
  prove every i, part in required.parts {
    every position, other in installed {
      puzzle.fits(i, position) == can_meet(held.index.stand_ins[part], unsafe, other)
    }
  }

  prove every i in 0..required.parts.size {
    every chain: Chain {
      if meets(source, required.parts[i], installed, unsafe.parts, chain) {
        puzzle.fits(i, chain.position)
      }
    }
  } by {
    chain_ends_at_stand_in(
      held.index.stand_ins[required.parts[i]],
      chain.parts,
      installed[chain.position],
    )
  }

  chosen = assign(puzzle)

  // Any other choice of chains would have been a choice among the candidates.
  prove every chains: List<Chain?> {
    if partly_satisfy(source, required.parts, installed, unsafe.parts, chains) {
      chains.count(chain => chain is not none) <= met_count(chosen)
    }
  } by {
    other = chains.map(chain => chain?.position)
    prove is_choice(puzzle, other)
  }

  prove every chains: List<Chain> {
    if satisfy(source, required.parts, installed, unsafe.parts, chains) {
      every choice in chosen { choice is not none }
    }
  } by {
    other = chains.map(chain => some(chain.position))
    prove is_choice(puzzle, other) and met_count(other) == chosen.size
  }

  chosen
}

// Returns, for each required group, the installed groups whose parts could meet it.
fn all_candidates(held: Holdings, required: Groups, unsafe: Groups) -> List<List<Size>> {
  proved require held.index.has_all(required.parts)
  claim result.size == required.members.size and every group, candidates in result {
    are_candidates(held, required.members.key_at(group), unsafe, candidates)
  }

  var found = List<List<Size>>()
  for group in 0..required.members.size {
    invariant found.size == group and every done, candidates in found {
      are_candidates(held, required.members.key_at(done), unsafe, candidates)
    }

    found.push(candidates_for(held, required.members.key_at(group), unsafe))
  }

  found
}

spec fn can_meet(stand_ins: StandIns, unsafe: Groups, part: Str) -> Bool {
  stand_ins.has(part) and not unsafe.parts.has(part)
}

spec fn are_candidates(held: Holdings, part: Str, unsafe: Groups, groups: [Size]) -> Bool {
  held.index.stand_ins.has(part)
    and (every group in groups { group < held.installed.members.size })
    and every position, other in held.installed.parts {
      groups.has(held.installed.group_of[position])
        == can_meet(held.index.stand_ins[part], unsafe, other)
    }
}

fn candidates_for(held: Holdings, part: Str, unsafe: Groups) -> List<Size> {
  proved require held.index.stand_ins.has(part)
  claim are_candidates(held, part, unsafe, result)

  held.groups_for(part).filter(group => not unsafe.has(held.installed.members.key_at(group)))
}

fn finding_for(held: Holdings, part: Str, unsafe: Groups, chosen: Size?) -> Finding {
  spec source = held.index.source
  spec installed = held.installed.parts

  proved require held.index.stand_ins.has(part)
  proved require if chosen is some(position) {
    position < installed.size and can_meet(held.index.stand_ins[part], unsafe, installed[position])
  }

  claim position_of(result) == chosen, are_sound(source, [part], installed, unsafe.parts, [result])

  position = chosen else return :missing(part)
  parts = held.index.stand_ins[part].chain_to(held.installed.part_at(position))
  proof chain_moves_forward(source, parts, part, installed[position])
  :met(Chain { parts, position })
}
