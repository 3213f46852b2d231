# interchange
Decides whether the parts installed on aircraft assemblies satisfy an airworthiness directive, even when newer part numbers have superseded the ones that it names. For each assembly, it shows the replacement chains that it relied on, and names any missing part or forbidden pair.

Add it to your project with `stet add PATH/TO/THIS/FOLDER parts/interchange`. Then:

```stet
import parts/interchange { Assembly, Entry }

fn main() {
  var catalog = Map<Text, Entry>()
  catalog["PUMP-1"] = Entry { replaced_by: ["PUMP-2"] }
  catalog["PUMP-2"] = Entry { replaced_by: ["PUMP-3"] }
  catalog["PUMP-3"] = Entry { incompatible_with: ["SEAL-1"] }

  fleet = [
    Assembly { name: "left", installed: ["PUMP-3", "SEAL-2"] },
    Assembly { name: "right", installed: ["PUMP-3", "SEAL-1"] },
    Assembly { name: "spare", installed: ["SEAL-1"] },
  ]

  reports = interchange.check(["PUMP-1"], fleet, part => catalog.get(part) else Entry {})
  for report in reports { Console.print("{report}") }
}
```

It prints:

```text
left: compliant
  met: PUMP-1 -> PUMP-2 -> PUMP-3
right: NOT COMPLIANT
  met: PUMP-1 -> PUMP-2 -> PUMP-3
  forbidden pair: PUMP-3 with SEAL-1
spare: NOT COMPLIANT
  missing: PUMP-1
```

demo/main.stet is a longer example, which also handles a cycle. Build it with `stet build demo/main.stet -o tmp/demo`.

## Calling it
`check(required, assemblies, lookup)` returns a `Report` for each assembly, in order.

- **Each required part needs an installed part of its own.** To require two of a part, list it twice. A part meets a requirement for its own number first, and the rest are shared out so that as few as possible are missing.
- **The lookup** returns a part's `Entry`: the newer parts that it's `replaced_by`, and the parts that it's `incompatible_with`. Either part's entry can forbid a pair, and it counts even if the directive names neither. The lookup may read a file or a database, but the compiler refuses one that writes to them, or changes a variable outside it. However large the fleet, it's asked about each part at most once.
- **Part numbers are compared exactly,** so `seal-1` isn't `SEAL-1`, and has none of its restrictions. If your catalog lists every valid part, have the lookup fail for an unknown one, in place of returning `Entry {}`.
- **It fails** with your lookup's own failure, or with a `Cycle` if a required part's replacements lead into one. Then there are no reports.

| In a `Report` | What it is |
|-|-|
| `assembly` | The assembly's name |
| `is_compliant()` | True if no part is missing and no pair is forbidden |
| `findings` | For each required part, `:met(chain)` or `:missing(part)`. `chain.parts` is a shortest chain from the required part to the installed one, and `chain.position` is where that is in `installed` |
| `missing_parts()` | Just the missing ones |
| `forbidden_pairs` | Each pair once, as `first` and `second` |

Checking 20,000 assemblies of 200 parts against 20 required parts takes about a second. An assembly's time usually grows as its parts times the required parts.

## What's proved
"The catalog" here means the answers that your lookup gave during the call. Whenever `check` returns reports:
- A compliant assembly has a different installed part for each required part, with a chain from the one that's required to the one that's installed.
- Every step in a chain is an entry in the catalog, from the older part to the newer. A chain never repeats a part, and none of its parts is listed as a replacement for a later one.
- No required part leads into a cycle.
- A compliant assembly has no forbidden pair. A report names all of an assembly's forbidden pairs, and no others.
- A part is called missing only if no choice of chains could satisfy the directive, and every installed part that could stand in for it meets another requirement.

When it reports a cycle, each step of that cycle is in the catalog. No index or sum in the package can go out of range.

## What's only tested
- That a check ends, and that a cycle which it reports is one that a required part leads to.
- That chains are shortest, as few parts as possible are called missing, a part meets its own number first, and no pair is named twice. These are compared with a model that tries every possibility.
- `missing_parts()`, the printed text, and how often the lookup is asked.
- Large inputs, such as a catalog with 500,000 parts in one line of replacements (test/large.stet).
