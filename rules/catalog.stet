// What the caller's interchangeability catalog says, and the one place where it's asked.

// The catalog's entry for one part number. `Entry {}` says that there's nothing to know about it.
pub data Entry {
  // The newer parts that may be installed in place of this one.
  replaced_by: List<Text> = [],
  // The parts that may not share an assembly with this one. Either part's entry can list a pair.
  incompatible_with: List<Text> = [],
}

// A claim can't name the calls of a parameter, so every question goes through this function.
pub fn ask<E>(part: Str, lookup: readonly fn(Str) -> Entry fails E) -> Entry fails E {
  lookup(part)
}

// Says that the lookup was asked about `part`, and gave this entry.
pub spec fn was_answer(part: Str, entry: Entry) -> Bool {
  any ask(asked, _) returned answer { asked == part and answer == entry }
}
