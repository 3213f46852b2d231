// Small catalogs for the tests.

import ./catalog { Entry }

pub type Sample { entries: Map<Text, Entry> }

// A replacement is (older, newer). A restriction is listed in the entry of its first part only.
pub fn Sample.new(replacements: [(Str, Str)], restrictions: [(Str, Str)] = []) -> Sample {
  var entries = Map<Text, Entry>()
  for (older, newer) in replacements {
    entries.get_or_insert(older, Entry {}).replaced_by.push(newer)
  }

  for (part, other) in restrictions {
    entries.get_or_insert(part, Entry {}).incompatible_with.push(other)
  }

  Sample { entries }
}

pub fn Sample.entry(self, part: Str) -> Entry { @entries.get(part) else Entry {} }
