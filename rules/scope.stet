// Finds out whether an assembly holds one of the parts that a directive applies to.

import ./chains { chain_moves_forward, chain_is_no_shorter, is_chain, only_moves_forward }
import ./index { Holdings }
import ./replacements { Replacements }
import ./report { Chain }

// Says that a chain leads from one of these parts to an installed one.
pub spec fn covers(
  replacements: Replacements,
  parts: [Text],
  installed: [Text],
  chain: Chain,
) -> Bool {
  chain.position < installed.size and any part in parts {
    is_chain(replacements, chain.parts, part, installed[chain.position])
  }
}

// Says that no such chain is shorter than the one that was found, or that there's none at all.
pub spec fn is_shortest_cover(
  replacements: Replacements,
  parts: [Text],
  installed: [Text],
  found: Chain?,
) -> Bool {
  (if found is some(chain) {
    covers(replacements, parts, installed, chain) and only_moves_forward(replacements, chain.parts)
  })
    and every other: Chain {
      if covers(replacements, parts, installed, other) {
        found is some(chain) and chain.parts.size <= other.parts.size
      }
    }
}

// A chain's two ends and its length, which are enough to compare it with another before it's built.
// `from` is a position among the named parts, and `position` is one among the installed parts.
type Span { from: Size, position: Size, steps: Int }

spec fn is_span(held: Holdings, parts: [Text], found: Span?) -> Bool {
  if found is some(Span { from, position, steps }) {
    from < parts.size
      and position < held.installed.parts.size
      and held.index.stand_ins.has(parts[from])
      and held.index.stand_ins[parts[from]].has(held.installed.parts[position])
      and held.index.stand_ins[parts[from]].depth_of(held.installed.parts[position]) == steps
  }
}

// Says that a span has been found, which is no longer than the one from `from` to `to`, if any.
spec fn is_no_longer(held: Holdings, found: Span?, from: Str, to: Str) -> Bool {
  if held.index.stand_ins.has(from) and held.index.stand_ins[from].has(to) {
    found is some(span) and span.steps <= held.index.stand_ins[from].depth_of(to)
  }
}

// Returns a shortest chain from any of these parts to any installed part, if there is one.
pub fn shortest_chain(held: Holdings, parts: [Text]) -> Chain? {
  spec source = held.index.source
  spec installed = held.installed.parts

  proved require held.index.has_all(parts)
  claim is_shortest_cover(source, parts, installed, result)

  shortest = shortest_span(held, parts)
  prove every part in parts {
    every other: Chain {
      if other.position < installed.size
          and is_chain(source, other.parts, part, installed[other.position]) {
        shortest is some(span) and span.steps < other.parts.size
      }
    }
  } by {
    chain_is_no_shorter(held.index.stand_ins[part], other.parts, installed[other.position])
  }

  Span { from, position, .. } = try shortest
  chain = held.index.stand_ins[parts[from]].chain_to(held.installed.part_at(position))
  proof chain_moves_forward(source, chain, parts[from], installed[position])
  Chain { parts: chain, position }
}

fn shortest_span(held: Holdings, parts: [Text]) -> Span? {
  spec installed = held.installed.parts

  proved require held.index.has_all(parts)
  claim is_span(held, parts, result)
  claim every part in parts {
    every to in installed { is_no_longer(held, result, part, to) }
  }

  var shortest: Span? = none
  for from, part in parts {
    invariant is_span(held, parts, shortest)
    invariant every i in 0..from {
      every to in installed { is_no_longer(held, shortest, parts[i], to) }
    }

    groups = held.groups_for(part)
    for done, group in groups {
      invariant is_span(held, parts, shortest)
      invariant every i in 0..from {
        every to in installed { is_no_longer(held, shortest, parts[i], to) }
      }

      invariant every i in 0..done {
        is_no_longer(held, shortest, part, held.installed.members.key_at(groups[i]))
      }

      prove installed[held.installed.members.value_at(group)[0]]
        == held.installed.members.key_at(group)
      steps = held.index.stand_ins[part].steps_to(held.installed.members.key_at(group))
      if shortest is some(span) and span.steps <= steps { continue }
      shortest = Span { from, position: held.installed.members.value_at(group)[0], steps }
    }
  }

  shortest
}
