// Finds out whether an assembly holds one of the parts that a directive applies to.

import ./chains { StandIns }
import ./groups { Groups }
import ./replacements { Replacements }
import ./report { Chain }

// The stand-ins for each part that a directive applies to. They serve for every assembly.
pub type Scope { stand_ins: List<StandIns> }

pub fn Scope.new(parts: [Text], replacements: Replacements) -> Scope {
  proved require every part in parts { replacements.entries.has(part) }

  Scope { stand_ins: parts.map(part => StandIns.find(replacements, part)) }
}

// A chain that hasn't been built: from one of the scope's parts to an installed position.
type Route { from: Size, position: Size, steps: Int }

// Returns a shortest chain from any of the scope's parts to any installed part, if there is one.
pub fn Scope.shortest_chain(self, installed: Groups) -> Chain? {
  var shortest: Route? = none
  for from, stand_ins in @stand_ins {
    for group in stand_ins.among(installed) {
      steps = stand_ins.steps_to(installed.members.key_at(group))
      if shortest is some(route) and route.steps <= steps { continue }
      shortest = Route { from, position: installed.members.value_at(group)[0], steps }
    }
  }

  Route { from, position, .. } = try shortest
  Chain { parts: @stand_ins[from].chain_to(installed.part_at(position)), position }
}
