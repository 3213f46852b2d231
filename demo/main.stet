// Checks four fuel pump assemblies against a list of required parts, and then against whole
// directives, for which it writes a work order. Last, it meets a catalog with a cycle.

import interchange { Approval, Assembly, Cycle, Directive, Entry, Status }

const required: List<Text> = ["PUMP-200", "SEAL-10"]

const directives: List<Directive> = [
  Directive {
    name: "AD-1",
    applies_to: ["PUMP-100"],
    unsafe: ["PUMP-100"],
    options: [["PUMP-200"]],
  },
  Directive {
    name: "AD-2",
    applies_to: ["PUMP-400"],
    options: [["SEAL-11"], ["SEAL-10", "SHIM-5"]],
  },
  // Any seal that's later than SEAL-10 will do.
  Directive { name: "AD-3", applies_to: ["SEAL-10"], unsafe: ["SEAL-10"], options: [["SEAL-10"]] },
]

// A mistyped number would have no restrictions, so the lookup fails for a part it doesn't know.
data UnknownPart { part: Text }

fn print_reports(catalog: Map<Text, Entry>, fleet: [Assembly]) {
  reports = interchange.check(required, fleet, part => catalog.get(part)
      else fail UnknownPart { part }) catch Cycle(cycle) {
    Console.print("No verdicts, because {cycle}")
    return
  }

  for report in reports { Console.print("{report}") }
}

fn print_statuses(catalog: Map<Text, Entry>, fleet: [Assembly]) {
  statuses = interchange.check_directives(
    directives,
    fleet,
    part => catalog.get(part) else fail UnknownPart { part },
  )
  for status in statuses { Console.print("{status}") }

  Console.print("\nWork order:")
  for status in statuses { print_work(status) }
}

fn print_work(status: Status) {
  for directive in status.directives {
    // An approved directive still lists its missing parts, but they needn't be ordered.
    if directive.verdict() is :approved { continue }

    found = directive.assessment else continue
    job = "{status.assembly}, for {directive.name}"
    for unsafe in found.unsafe_parts {
      for position in unsafe.positions {
        Console.print("{job}: remove {unsafe.part} (item {position + 1})")
      }
    }

    for finding in found.findings {
      :missing(part) = finding else continue
      wanted = if found.needs_replacement.has(part) { "a replacement for {part}" } else { part }
      Console.print("{job}: install {wanted}")
    }
  }

  for pair in status.forbidden_pairs {
    Console.print("{status.assembly}: replace {pair.first} or {pair.second}")
  }
}

fn main() {
  var catalog = Map<Text, Entry>()
  catalog["PUMP-100"] = Entry { replaced_by: ["PUMP-200"] }
  catalog["PUMP-200"] = Entry { replaced_by: ["PUMP-300"] }
  catalog["PUMP-300"] = Entry { replaced_by: ["PUMP-400"] }
  catalog["PUMP-400"] = Entry { incompatible_with: ["SEAL-10"] }
  catalog["SEAL-10"] = Entry { replaced_by: ["SEAL-11"] }
  catalog["SEAL-11"] = Entry {}
  catalog["SHIM-5"] = Entry {}

  fleet = [
    Assembly { name: "Left wing", installed: ["PUMP-400", "SEAL-11"] },
    Assembly { name: "Right wing", installed: ["PUMP-100", "SEAL-10"] },
    Assembly { name: "Center tank", installed: ["PUMP-400", "SEAL-10"] },
    Assembly {
      name: "Aft tank",
      installed: ["PUMP-400"],
      approvals: [Approval { directive: "AD-2", reference: "AMOC-17" }],
    },
  ]

  print_reports(catalog, fleet)
  Console.print("")
  print_statuses(catalog, fleet)
  Console.print("")

  // Someone enters a replacement the wrong way round.
  catalog["PUMP-400"].replaced_by.push("PUMP-200")
  print_reports(catalog, fleet)
}
