// Checks three fuel pump assemblies against a directive, and then meets a catalog with a cycle.

import interchange { Assembly, Cycle, Entry }

const required: List<Text> = ["PUMP-200", "SEAL-10"]

// A mistyped number would have no restrictions, so the lookup fails for a part it doesn't know.
data UnknownPart { part: Text }

fn print_reports(catalog: Map<Text, Entry>, fleet: [Assembly]) {
  reports = interchange.check(required, fleet, part => catalog.get(part)
      else fail UnknownPart { part }) catch Cycle(cycle) {
    Console.print("No verdicts, because {cycle}")
    return
  }

  for report in reports { Console.print("{report}") }
}

fn main() {
  var catalog = Map<Text, Entry>()
  catalog["PUMP-100"] = Entry { replaced_by: ["PUMP-200"] }
  catalog["PUMP-200"] = Entry { replaced_by: ["PUMP-300"] }
  catalog["PUMP-300"] = Entry { replaced_by: ["PUMP-400"] }
  catalog["PUMP-400"] = Entry { incompatible_with: ["SEAL-10"] }
  catalog["SEAL-10"] = Entry { replaced_by: ["SEAL-11"] }
  catalog["SEAL-11"] = Entry {}

  fleet = [
    Assembly { name: "Left wing", installed: ["PUMP-400", "SEAL-11"] },
    Assembly { name: "Right wing", installed: ["PUMP-100", "SEAL-10"] },
    Assembly { name: "Center tank", installed: ["PUMP-400", "SEAL-10"] },
  ]

  print_reports(catalog, fleet)

  // Someone enters a replacement the wrong way round.
  catalog["PUMP-400"].replaced_by.push("PUMP-200")
  print_reports(catalog, fleet)
}
