// Matches a list of required parts with the parts on one assembly.

import ./assignment { Puzzle, assign, is_choice, met_count }
import ./chains {
  StandIns, chain_ends_at_stand_in, chain_moves_forward, is_chain, is_shortest, only_moves_forward,
}
import ./groups { Groups }
import ./replacements { Replacements }
import ./report { Chain, Finding }

// The stand-ins for each required part. They're found once, and serve for every assembly.
pub type Requirements {
  pub readonly required: List<Text>,
  pub readonly source: ProofOnly<Replacements>,
  groups: Groups,
  stand_ins: Map<Text, StandIns>,
}
  claim @groups.parts == @required
  claim every part in @required { @stand_ins.has(part) }
  claim every part, found in @stand_ins {
    found.required == part and identical(found.source, @source)
  }

pub fn Requirements.new(required: [Text], replacements: Replacements) -> Requirements {
  proved require every part in required { replacements.entries.has(part) }
  claim result.required == required and identical(result.source, replacements)

  var stand_ins = Map<Text, StandIns>()
  for part in required {
    if not stand_ins.has(part) { stand_ins[part] = StandIns.find(replacements, part) }
  }

  Requirements { required, source: proof_only(replacements), groups: Groups(required), stand_ins }
}

// Says that a chain leads from a required part to an installed one that isn't unsafe.
pub spec fn meets(
  replacements: Replacements,
  part: Str,
  installed: [Text],
  unsafe: [Text],
  chain: Chain,
) -> Bool {
  chain.position < installed.size
    and not unsafe.has(installed[chain.position])
    and is_chain(replacements, chain.parts, part, installed[chain.position])
}

// Says that these chains meet every required part, each with a different installed part.
pub spec fn satisfy(
  replacements: Replacements,
  required: [Text],
  installed: [Text],
  unsafe: [Text],
  chains: [Chain],
) -> Bool {
  chains.size == required.size
    and (every i in 0..chains.size {
      meets(replacements, required[i], installed, unsafe, chains[i])
    })
    and every i in 0..chains.size {
      every j in 0..i { chains[i].position != chains[j].position }
    }
}

// Says that each finding is about its own required part, and that each chain holds, and is as
// short as any other to the same part.
pub spec fn are_sound(
  replacements: Replacements,
  required: [Text],
  installed: [Text],
  unsafe: [Text],
  findings: [Finding],
) -> Bool {
  findings.size == required.size and every i, finding in findings {
    match finding {
      :met(chain) => meets(replacements, required[i], installed, unsafe, chain)
        and only_moves_forward(replacements, chain.parts)
        and is_shortest(replacements, chain.parts, required[i], installed[chain.position])
      :missing(part) => part == required[i]
    }
  }
}

pub spec fn count_no_part_twice(findings: [Finding]) -> Bool {
  every i in 0..findings.size {
    every j in 0..i {
      if findings[i] is :met(a) and findings[j] is :met(b) { a.position != b.position }
    }
  }
}

// Says that a part is only called missing if no choice of chains would satisfy the directive, and
// if every installed part that could stand in for it meets another requirement.
pub spec fn are_complete(
  replacements: Replacements,
  required: [Text],
  installed: [Text],
  unsafe: [Text],
  findings: [Finding],
) -> Bool {
  every finding in findings {
    if finding is :missing(part) {
      (every chains: List<Chain> {
        not satisfy(replacements, required, installed, unsafe, chains)
      })
        and every chain: Chain {
          if meets(replacements, part, installed, unsafe, chain) {
            is_used(findings, chain.position)
          }
        }
    }
  }
}

// Says that these chains meet some of the required parts, each with a different installed part.
spec fn partly_satisfy(
  replacements: Replacements,
  required: [Text],
  installed: [Text],
  unsafe: [Text],
  chains: [Chain?],
) -> Bool {
  chains.size == required.size and every i in 0..chains.size {
    if chains[i] is some(chain) {
      meets(replacements, required[i], installed, unsafe, chain)
        and every j in 0..i { chains[j]?.position != chain.position }
    }
  }
}

// Says that no choice of chains would meet more of the required parts.
pub spec fn miss_fewest(
  replacements: Replacements,
  required: [Text],
  installed: [Text],
  unsafe: [Text],
  findings: [Finding],
) -> Bool {
  every chains: List<Chain?> {
    if partly_satisfy(replacements, required, installed, unsafe, chains) {
      chains.count(chain => chain is not none) <= findings.count(finding => finding is :met(_))
    }
  }
}

spec fn is_used(findings: [Finding], position: Size) -> Bool {
  any finding in findings { finding is :met(chain) and chain.position == position }
}

// An unsafe part meets no requirement, but a chain may pass through its number.
pub fn Requirements.findings(self, installed: Groups, unsafe: Groups) -> List<Finding> {
  claim are_sound(@source, @required, installed.parts, unsafe.parts, result),
    count_no_part_twice(result)
  claim are_complete(@source, @required, installed.parts, unsafe.parts, result)
  claim miss_fewest(@source, @required, installed.parts, unsafe.parts, result)

  chosen = @choose(installed, unsafe)
  var findings = List<Finding>()
  for i, part in @required {
    invariant findings.size == i
      and are_sound(@source, @required[..i], installed.parts, unsafe.parts, findings)
    invariant every j in 0..i { position_of(findings[j]) == chosen[j] }

    findings.push(@finding(part, installed, unsafe, chosen[i]))
  }

  // What's known about the positions carries over to the findings.
  prove findings.count(finding => finding is :met(_)) == met_count(chosen)
  prove every choice in chosen {
    if choice is some(position) { is_used(findings, position) }
  }

  findings
}

spec fn position_of(finding: Finding) -> Size? {
  if finding is :met(chain) { chain.position } else { none }
}

// Returns the position of the installed part that's to meet each requirement.
fn Requirements.choose(self, installed: Groups, unsafe: Groups) -> List<Size?> {
  claim result.size == @required.size and every i, choice in result {
    if choice is some(position) {
      position < installed.parts.size
        and can_meet(@stand_ins[@required[i]], unsafe, installed.parts[position])
        and every j in 0..i { result[j] != choice }
    }
  }

  claim every i, choice in result {
    every chain: Chain {
      if choice is none and meets(@source, @required[i], installed.parts, unsafe.parts, chain) {
        result.has(some(chain.position))
      }
    }
  }

  claim every chains: List<Chain?> {
    if partly_satisfy(@source, @required, installed.parts, unsafe.parts, chains) {
      chains.count(chain => chain is not none) <= met_count(result)
    }
  }

  claim every chains: List<Chain> {
    if satisfy(@source, @required, installed.parts, unsafe.parts, chains) {
      every choice in result { choice is not none }
    }
  }

  candidates = @candidates(installed, unsafe)
  puzzle = Puzzle { required: @groups, installed, candidates }
  prove every i, part in @required {
    every position, other in installed.parts {
      puzzle.fits(i, position) == can_meet(@stand_ins[part], unsafe, other)
    }
  }

  prove every i in 0..@required.size {
    every chain: Chain {
      if meets(@source, @required[i], installed.parts, unsafe.parts, chain) {
        puzzle.fits(i, chain.position)
      }
    }
  } by {
    chain_ends_at_stand_in(@stand_ins[@required[i]], chain.parts, installed.parts[chain.position])
  }

  chosen = assign(puzzle)

  // Any other choice of chains would have been a choice among the candidates.
  prove every chains: List<Chain?> {
    if partly_satisfy(@source, @required, installed.parts, unsafe.parts, chains) {
      chains.count(chain => chain is not none) <= met_count(chosen)
    }
  } by {
    other = chains.map(chain => chain?.position)
    prove is_choice(puzzle, other)
  }

  prove every chains: List<Chain> {
    if satisfy(@source, @required, installed.parts, unsafe.parts, chains) {
      every choice in chosen { choice is not none }
    }
  } by {
    other = chains.map(chain => some(chain.position))
    prove is_choice(puzzle, other) and met_count(other) == chosen.size
  }

  chosen
}

// Returns, for each required group, the installed groups whose parts could meet it.
fn Requirements.candidates(self, installed: Groups, unsafe: Groups) -> List<List<Size>> {
  claim result.size == @groups.members.size and every group, candidates in result {
    @stand_ins.has(@groups.members.key_at(group))
      and are_candidates(@stand_ins[@groups.members.key_at(group)], installed, unsafe, candidates)
  }

  var found = List<List<Size>>()
  for group in 0..@groups.members.size {
    invariant found.size == group and every done, candidates in found {
      @stand_ins.has(@groups.members.key_at(done))
        and are_candidates(@stand_ins[@groups.members.key_at(done)], installed, unsafe, candidates)
    }

    found.push(candidates_among(@stand_ins[@groups.members.key_at(group)], installed, unsafe))
  }

  found
}

spec fn can_meet(stand_ins: StandIns, unsafe: Groups, part: Str) -> Bool {
  stand_ins.has(part) and not unsafe.parts.has(part)
}

spec fn are_candidates(
  stand_ins: StandIns,
  installed: Groups,
  unsafe: Groups,
  groups: [Size],
) -> Bool {
  (every group in groups { group < installed.members.size })
    and every position, part in installed.parts {
      groups.has(installed.group_of[position]) == can_meet(stand_ins, unsafe, part)
    }
}

fn candidates_among(stand_ins: StandIns, installed: Groups, unsafe: Groups) -> List<Size> {
  claim are_candidates(stand_ins, installed, unsafe, result)

  var groups = stand_ins.among(installed)
  groups.retain(group => not unsafe.has(installed.members.key_at(group)))
  groups
}

fn Requirements.finding(
  self,
  part: Str,
  installed: Groups,
  unsafe: Groups,
  chosen: Size?,
) -> Finding {
  proved require @stand_ins.has(part)
  proved require if chosen is some(position) {
    position < installed.parts.size
      and can_meet(@stand_ins[part], unsafe, installed.parts[position])
  }

  claim position_of(result) == chosen,
    are_sound(@source, [part], installed.parts, unsafe.parts, [result])

  position = chosen else return :missing(part)
  parts = @stand_ins[part].chain_to(installed.part_at(position))
  proof chain_moves_forward(@source, parts, part, installed.parts[position])
  :met(Chain { parts, position })
}
