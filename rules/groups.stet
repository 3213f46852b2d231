// Groups a list of parts by number, so that nothing has to be worked out again for each copy.

// A group is known by its position in `members`.
pub type Groups {
  pub readonly parts: ProofOnly<List<Text>>,
  // For each number, in order of first appearance, the positions of its copies.
  pub readonly members: Map<Text, List<Size>>,
  // For each position, the group that it's in.
  pub readonly group_of: List<Size>,
}
  claim are_groups(@members, @group_of), are_by_number(@members, @group_of, @parts)

// Each position is in just one group, once, and no group is empty.
spec fn are_groups(members: Map<Text, List<Size>>, group_of: [Size]) -> Bool {
  (every position, group in group_of {
    group < members.size and members.value_at(group).has(position)
  })
    and every group in 0..members.size {
      members.value_at(group).size > 0 and every i, position in members.value_at(group) {
        position < group_of.size
          and group_of[position] == group
          and every j in 0..i { members.value_at(group)[j] < position }
      }
    }
}

spec fn are_by_number(members: Map<Text, List<Size>>, group_of: [Size], parts: [Text]) -> Bool {
  group_of.size == parts.size and every position, part in parts {
    members.position(part) is some(group) and group == group_of[position]
  }
}

pub fn Groups.new(parts: [Text]) -> Groups {
  claim result.parts == parts

  var members = Map<Text, List<Size>>(), group_of = List<Size>()
  for position, part in parts {
    invariant are_groups(members, group_of), are_by_number(members, group_of, parts[..position])

    group = members.position_or_insert(part, [])
    members.value_at(group).push(position)
    group_of.push(group)
  }

  Groups { parts: proof_only(parts), members, group_of }
}

pub fn Groups.has(self, part: Str) -> Bool {
  claim result == @parts.has(part)

  @members.has(part)
}

pub fn Groups.part_at(self, position: Size) -> Str {
  proved require position < @parts.size
  claim result == @parts[position]

  @members.key_at(@group_of[position])
}
