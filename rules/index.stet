// Finds the installed parts that may stand in for each named part, which is one that's required or
// under `applies_to`.
//
// Trying each named part against each installed one is too slow for a hundred directives. So the
// index goes from an installed number straight to the named parts that it may stand in for.

import ./chains { StandIns }
import ./groups { Groups }
import ./replacements { Replacements }

// The stand-ins for each named part. They're found once, and serve for every assembly.
pub type Index {
  pub readonly source: ProofOnly<Replacements>,
  pub readonly stand_ins: Map<Text, StandIns>,
  // For each stand-in, the named parts that it's for, by their positions in `stand_ins`.
  named_by_stand_in: Map<Text, List<Size>>,
}
  claim every part, found in @stand_ins { found.start == part and identical(found.source, @source) }

  claim is_inverse(@named_by_stand_in, @stand_ins)

spec fn lists(named_by_stand_in: Map<Text, List<Size>>, part: Str, named: Size) -> Bool {
  named_by_stand_in.has(part) and named_by_stand_in[part].has(named)
}

spec fn is_for(stand_ins: Map<Text, StandIns>, part: Str, named: Size) -> Bool {
  named < stand_ins.size and stand_ins.value_at(named).has(part)
}

spec fn is_inverse(
  named_by_stand_in: Map<Text, List<Size>>,
  stand_ins: Map<Text, StandIns>,
) -> Bool {
  every part: Text {
    every named: Size {
      lists(named_by_stand_in, part, named) == is_for(stand_ins, part, named)
    }
  }
}

pub fn Index.new(named: [Text], replacements: Replacements) -> Index {
  proved require every part in named { replacements.entries.has(part) }
  claim identical(result.source, replacements), result.has_all(named)

  var stand_ins = Map<Text, StandIns>(), named_by_stand_in = Map<Text, List<Size>>()
  for part in named {
    invariant is_inverse(named_by_stand_in, stand_ins)

    if stand_ins.has(part) { continue }
    found = StandIns.find(replacements, part)
    list_under(edit named_by_stand_in, found, stand_ins.size)
    stand_ins[part] = found
  }

  Index { source: proof_only(replacements), stand_ins, named_by_stand_in }
}

// Lists a named part under each of its stand-ins.
fn list_under(edit named_by_stand_in: Map<Text, List<Size>>, found: StandIns, named: Size) {
  claim every part: Text {
    every other: Size {
      lists(named_by_stand_in, part, other)
        == (lists(old named_by_stand_in, part, other) or (other == named and found.has(part)))
    }
  }

  for stand_in, _ in found.previous {
    invariant every part: Text {
      every other: Size {
        lists(named_by_stand_in, part, other)
          == (lists(old named_by_stand_in, part, other)
            or (other == named and found.has(part) and not _rest.has(part)))
      }
    }

    named_by_stand_in.get_or_insert(stand_in, []).push(named)
  }
}

pub spec fn Index.has_all(self, parts: [Text]) -> Bool {
  every part in parts { @stand_ins.has(part) }
}

// One assembly's parts, and what they may stand in for. This serves for every directive.
pub type Holdings {
  pub readonly index: read Index,
  pub readonly installed: read Groups,
  // For each named part, the installed groups that may stand in for it, in order.
  groups: List<List<Size>>,
}
  claim @groups.size == @index.stand_ins.size and every named, found in @groups {
    every group: Size { found.has(group) == fits(@index, @installed, named, group) }
  }

// This avoids `key_at`, which a proof would have to assume returns.
spec fn fits(index: Index, installed: Groups, named: Int, group: Size) -> Bool {
  0 <= named < index.stand_ins.size
    and group < installed.members.size
    and index.stand_ins.value_at(named).has(installed.members.entry_list()[group].key)
}

pub fn Holdings.new(index: Index, installed: Groups) -> Holdings {
  claim identical(result.index, index), identical(result.installed, installed)

  var groups = List.filled(index.stand_ins.size, List<Size>())
  for group in 0..installed.members.size {
    invariant groups.size == index.stand_ins.size and every named, found in groups {
      every other: Size {
        found.has(other) == (other < group and fits(index, installed, named, other))
      }
    }

    all_named = index.named_by_stand_in.get(installed.members.key_at(group)) else continue
    add_to_each(edit groups, all_named, group)
  }

  Holdings { index, installed, groups }
}

fn add_to_each(edit groups: List<List<Size>>, all_named: [Size], group: Size) {
  proved require every named in all_named { named < groups.size }
  claim groups.size == (old groups).size and every named, found in groups {
    every other: Size {
      found.has(other)
        == ((old groups)[named].has(other) or (other == group and all_named.has(Size(named))))
    }
  }

  for next in all_named { groups[next].push(group) }
}

// Returns the installed groups whose parts may stand in for a named part, in order.
pub fn Holdings.groups_for(self, named: Str) -> [Size] {
  require @index.stand_ins.has(named)
  claim every group in result { group < @installed.members.size }
  claim every position, part in @installed.parts {
    result.has(@installed.group_of[position]) == @index.stand_ins[named].has(part)
  }

  @groups[@index.stand_ins.position(named) else never]
}
