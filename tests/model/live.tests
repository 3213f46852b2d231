// A catalog whose entries are drawn as it's asked for them.

import interchange { Entry }
import ./world { Part, World, names, part_named }

// Nothing provides this port, so each question gets a new answer, as it might from a live database.
pub port LiveCatalog {
  entry(part: Part) readonly -> LiveEntry
}

pub data LiveEntry { replaced_by: List<Part>, incompatible_with: List<Part> }

fn LiveEntry.newer_than(self, part: Part) -> List<Part> {
  @replaced_by.filter(newer => Int(part) < Int(newer))
}

pub fn from_live_catalog(name: Str) -> Entry {
  live = LiveCatalog.entry(part_named(name))
  Entry {
    replaced_by: names(live.newer_than(part_named(name))),
    incompatible_with: names(live.incompatible_with),
  }
}

// Returns the catalog that the answers so far make up. No part may have been asked about twice.
pub fn live_answers() -> World {
  var answers = World { replacements: [], restrictions: [] }, asked = Set<Part>()
  for call in LiveCatalog.entry.calls {
    part = call.args.part
    live = call.result else panic("each question was answered")
    expect asked.add(part)
    for newer in live.newer_than(part) { answers.replacements.push((part, newer)) }
    for other in live.incompatible_with { answers.restrictions.push((part, other)) }
  }

  answers
}
