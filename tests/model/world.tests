// A slow model of the rules, which tries every possibility. It shares no code with the package.

import interchange { Entry }

// There are few parts, so that chains and restrictions often overlap.
pub type Part = a | b | c | d | e

// A replacement is (older, newer).
pub data World { replacements: List<(Part, Part)>, restrictions: List<(Part, Part)> }

pub fn World.entry(self, name: Str) -> Entry {
  Entry {
    replaced_by: names(@replacements.filter(pair => pair.0.name == name).map(pair => pair.1)),
    incompatible_with: names(@restrictions.filter(pair => pair.0.name == name).map(pair => pair.1)),
  }
}

pub fn names(parts: [Part]) -> List<Text> { parts.map(part => copy part.name) }

pub fn part_named(name: Str) -> Part {
  Part.from_name(name) else panic("the package made up a part")
}

// Says whether a chain of at most `steps` replacements leads from one part to the other.
pub fn World.leads(self, from: Part, to: Part, steps: Int = 5) -> Bool {
  from == to
    or steps > 0
      and Part.all.any(next => @replacements.has((from, next)) and @leads(next, to, steps - 1))
}

pub fn World.has_cycle_after(self, required: [Part]) -> Bool {
  @replacements.any(
    ((older, newer)) => @leads(newer, older) and required.any(part => @leads(part, older))
  )
}

// Returns the most requirements that can be met at once.
pub fn World.most_met(self, required: [Part], installed: [Part]) -> Int {
  part = required.first() else return 0
  var best = @most_met(required[1..], installed)
  for other in Part.all {
    if installed.find(other) is some(at) and @leads(part, other) {
      best = max(best, 1 + @most_met(required[1..], installed[..at] + installed[at + 1..]))
    }
  }

  best
}

pub fn World.clashes(self, installed: [Part]) -> List<(Text, Text)> {
  var pairs = List<(Text, Text)>()
  for i, one in installed {
    for other in installed[..i] {
      if @restrictions.has((one, other)) or @restrictions.has((other, one)) {
        both = names([one, other]).sorted()
        pairs.push_unique((both[0], both[1]))
      }
    }
  }

  pairs.sorted()
}

pub fn World.covers(self, applies_to: [Part], installed: [Part], steps: Int = 5) -> Bool {
  applies_to.any(part => installed.any(held => @leads(part, held, steps)))
}

pub fn unsafe_copies(unsafe: [Part], installed: [Part]) -> List<(Text, List<Size>)> {
  var copies = List<(Text, List<Size>)>()
  for part in unsafe {
    var positions = List<Size>()
    for position, held in installed {
      if held == part { positions.push(position) }
    }

    if installed.has(part) { copies.push_unique((part.name, positions)) }
  }

  copies
}
