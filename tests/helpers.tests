// The small catalog and the helpers that the tests of the public calls share.

import interchange { Assembly, Directive, Entry, Status, check, check_directives }

// A catalog that's kept outside the program, and doesn't know every part.
pub port Catalog {
  entry(part: Str) readonly within 5s -> found(Entry) | unknown
}

pub data FakeCatalog { entries: Map<Text, Entry> }

pub FakeCatalog is Catalog {
  fn entry(self, part: Str) -> Catalog.entry {
    if @entries.get(part) is some(entry) { :found(entry) } else { :unknown }
  }
}

pub fn pump_catalog() -> FakeCatalog {
  var entries = Map<Text, Entry>()
  entries["PUMP-1"] = Entry { replaced_by: ["PUMP-2"] }
  entries["PUMP-2"] = Entry { replaced_by: ["PUMP-3"] }
  entries["PUMP-3"] = Entry { incompatible_with: ["SEAL-1"] }
  entries["SEAL-1"] = Entry { replaced_by: ["SEAL-2"] }
  entries["VALVE-1"] = Entry { replaced_by: ["VALVE-2"] }
  entries["X"] = Entry { replaced_by: ["Y"] }
  entries["Y"] = Entry { replaced_by: ["X"] }
  for part in ["SEAL-2", "VALVE-2", "UNIT-9", "HOUSING", "HINGE", "BOLT"] {
    entries[part] = Entry {}
  }

  FakeCatalog { entries }
}

pub data UnknownPart { part: Text }

pub fn lookup(part: Str) -> Entry {
  :found(entry) = Catalog.entry(part) else fail UnknownPart { part }
  entry
}

// The parts that `lookup` has been asked about, in order.
pub fn asked() -> List<Text> { Catalog.entry.calls.map(call => call.args.part) }

pub fn statuses(directives: [Directive], fleet: [Assembly]) -> List<Status> {
  check_directives(directives, fleet, lookup)
}

// What a caller of `check_directives` would print, whether it returns or fails.
pub fn printed_statuses(directives: [Directive], fleet: [Assembly]) -> Text {
  found = statuses(directives, fleet) catch failure { return "{failure}" }
  found.map(status => "{status}").join("\n")
}

// The same for `check`.
pub fn printed_reports(required: [Text], fleet: [Assembly]) -> Text {
  found = check(required, fleet, lookup) catch failure { return "{failure}" }
  found.map(report => "{report}").join("\n")
}

pub const ad_3 = Directive {
  name: "AD-3",
  applies_to: ["HOUSING"],
  options: [["PUMP-2", "VALVE-2"], ["UNIT-9"]],
}

pub const ad_7 = Directive { name: "AD-7", options: [["HINGE"]] }
