// Finds out whether an assembly holds one of the parts that a directive applies to.

import ./index { Holdings }
import ./report { Chain }

// A chain that hasn't been built: from one of the named parts to an installed position.
type Route { from: Size, position: Size, steps: Int }

// Returns a shortest chain from any of these parts to any installed part, if there is one.
pub fn shortest_chain(held: Holdings, parts: [Text]) -> Chain? {
  proved require held.index.has_all(parts)

  var shortest: Route? = none
  for from, part in parts {
    for group in held.groups_for(part) {
      steps = held.index.stand_ins[part].steps_to(held.installed.members.key_at(group))
      if shortest is some(route) and route.steps <= steps { continue }
      shortest = Route { from, position: held.installed.members.value_at(group)[0], steps }
    }
  }

  Route { from, position, .. } = try shortest
  stand_ins = held.index.stand_ins[parts[from]]
  Chain { parts: stand_ins.chain_to(held.installed.part_at(position)), position }
}
