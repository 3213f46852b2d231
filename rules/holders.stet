// Keeps track of the requirements that hold the copies of one installed number.

// They're kept by their own group, so that a search can try one of each and skip the rest.
pub type Holders { pub readonly by_group: Map<Size, Set<Size>> }
  claim every _, requirements in @by_group { requirements.size > 0 }

pub fn Holders.new() -> Holders {
  claim result.by_group.size == 0

  Holders { by_group: Map() }
}

pub spec fn Holders.has(self, group: Size, requirement: Size) -> Bool {
  @by_group.has(group) and @by_group[group].has(requirement)
}

pub fn Holders.add(edit self, group: Size, requirement: Size) {
  claim every g: Size {
    every r: Size {
      @has(g, r) == ((old self).has(g, r) or (g == group and r == requirement))
    }
  }

  @by_group.get_or_insert(group, Set()).add(requirement)
}

pub fn Holders.remove(edit self, group: Size, requirement: Size) {
  proved require @has(group, requirement)
  claim every g: Size {
    every r: Size {
      @has(g, r) == ((old self).has(g, r) and (g != group or r != requirement))
    }
  }

  @by_group[group].swap_remove(requirement)
  if @by_group[group].is_empty() { @by_group.swap_remove(group) }
}
