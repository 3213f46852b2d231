// Finds the installed parts that may stand in for each part that a directive names.
//
// Trying each named part against each installed one is too slow for a hundred directives. So the
// index goes from an installed number straight to the named parts that it may stand in for.

import ./chains { StandIns }
import ./groups { Groups }
import ./replacements { Replacements }

// The stand-ins for each named part. They're found once, and serve for every assembly.
pub type Index {
  pub readonly source: ProofOnly<Replacements>,
  pub readonly stand_ins: Map<Text, StandIns>,
  // For each stand-in, the named parts that it's for, by their positions in `stand_ins`.
  named_by_stand_in: Map<Text, List<Size>>,
}
  claim every part, found in @stand_ins {
    found.required == part and identical(found.source, @source)
  }

pub fn Index.new(named: [Text], replacements: Replacements) -> Index {
  proved require every part in named { replacements.entries.has(part) }
  claim identical(result.source, replacements), result.has_all(named)

  var stand_ins = Map<Text, StandIns>(), named_by_stand_in = Map<Text, List<Size>>()
  for part in named {
    if stand_ins.has(part) { continue }
    found = StandIns.find(replacements, part)
    for stand_in, _ in found.previous {
      named_by_stand_in.get_or_insert(stand_in, []).push(stand_ins.size)
    }

    stand_ins[part] = found
  }

  Index { source: proof_only(replacements), stand_ins, named_by_stand_in }
}

pub spec fn Index.has_all(self, parts: [Text]) -> Bool {
  every part in parts { @stand_ins.has(part) }
}

// One assembly's parts, and what they may stand in for. This serves for every directive.
pub type Holdings {
  pub readonly index: read Index,
  pub readonly installed: read Groups,
  // For each named part, the installed groups that may stand in for it, in order.
  groups: List<List<Size>>,
}

pub fn Holdings.new(index: Index, installed: Groups) -> Holdings {
  claim identical(result.index, index), identical(result.installed, installed)

  var groups = List.filled(index.stand_ins.size, List<Size>())
  for group in 0..installed.members.size {
    all_named = index.named_by_stand_in.get(installed.members.key_at(group)) else continue
    for named in all_named { groups[named].push(group) }
  }

  Holdings { index, installed, groups }
}

// Returns the installed groups whose parts may stand in for a named part, in order.
pub fn Holdings.groups_for(self, named: Str) -> [Size] {
  proved require @index.stand_ins.has(named)
  claim every group in result { group < @installed.members.size }
  claim every position, part in @installed.parts {
    result.has(@installed.group_of[position]) == @index.stand_ins[named].has(part)
  }

  @groups[@index.stand_ins.position(named) else never]
}
