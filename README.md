# interchange
This Stet package tells a maintenance planner whether the parts installed on each aircraft assembly satisfy a list of airworthiness directives, even when newer part numbers have superseded the ones that they name. It shows the chains of replacements that it relied on, and names every part that's missing, unsafe or in a forbidden pair.

## Checking a fleet
Add the package to your project with `stet add PATH/TO/THIS/FOLDER parts/interchange`. Save this program as src/main.stet, and run it with `stet run src/main.stet`.

```stet
import parts/interchange { Approval, Assembly, Directive, Entry, check_directives }

data UnknownPart { part: Text }

fn main() {
  var catalog = Map<Text, Entry>()
  catalog["PUMP-1"] = Entry { replaced_by: ["PUMP-2"] }
  catalog["PUMP-2"] = Entry { replaced_by: ["PUMP-3"] }
  catalog["PUMP-3"] = Entry { incompatible_with: ["SEAL-1"] }
  for part in ["HOUSING", "SEAL-1", "UNIT-9"] { catalog[part] = Entry {} }

  // In every housing, PUMP-1 must come off, and either PUMP-2 or UNIT-9 must go on.
  directives = [
    Directive {
      name: "AD-1",
      applies_to: ["HOUSING"],
      unsafe: ["PUMP-1"],
      options: [["PUMP-2"], ["UNIT-9"]],
    },
  ]

  approval = Approval { directive: "AD-1", reference: "AMOC-17" }
  fleet = [
    Assembly { name: "old", installed: ["HOUSING", "PUMP-1"] },
    Assembly { name: "done", installed: ["HOUSING", "PUMP-3"] },
    Assembly { name: "repaired", installed: ["HOUSING"], approvals: [approval] },
    Assembly { name: "spare", installed: ["PUMP-3", "SEAL-1"] },
  ]

  // A mistyped number would have no restrictions, so the lookup fails for a part it doesn't know.
  statuses =
    check_directives(directives, fleet, part => catalog.get(part) else fail UnknownPart { part })
  for status in statuses { Console.print("{status}") }
}
```

It prints a status for each assembly, in order:

```text
old: NOT COMPLIANT
  AD-1: NOT MET
    applies: HOUSING
    option 1 of 2
    missing: PUMP-2
    unsafe: PUMP-1 (1 installed)
done: compliant
  AD-1: met
    applies: HOUSING
    option 1 of 2
    met: PUMP-2 -> PUMP-3
repaired: compliant
  AD-1: approved by AMOC-17
    applies: HOUSING
    option 1 of 2
    missing: PUMP-2
spare: NOT COMPLIANT
  AD-1: not applicable
  forbidden pair: PUMP-3 with SEAL-1
```

For a longer example that also writes a work order, run `stet run demo/main.stet` in this folder.

## The rules
An assembly is compliant when every directive that applies to it is met or approved, and no two of its parts form a forbidden pair. Part numbers and names are compared exactly, and a list that you leave out is empty.

**The lookup** returns a part's `Entry` in your catalog. Either part's entry can forbid a pair, whether or not a directive names those parts. The lookup is asked once about each part that's installed or in a directive, and about the replacements that `applies_to` and the options lead to. It may read a file or a database, but the compiler refuses one that writes to them or changes a variable outside it.

**A directive** is judged alone, so one installed part may serve several directives.
- It applies to an assembly that holds a part under `applies_to`, or a replacement for one. With no parts there, it applies to every assembly.
- Each of its `options` is a list of required parts, and options can't be combined. The status shows the one with the fewest missing parts, or the earliest in a tie.
- Each required part needs an installed part of its own, so list a part twice to require two. A part meets a requirement for its own number first, and the rest are shared out so that as few as possible are missing.
- Just the exact numbers under `unsafe` must come off. They meet none of this directive's requirements, though a chain may pass through them. An option may name one so that any later part will do, and the status then asks for `a replacement for` it.
- It's met when none of its unsafe parts is installed, and nothing is missing from the option shown, if it has options.

**An approval** says that the authority has accepted another way for one assembly to comply. It covers every directive with the name that it gives, and excuses missing parts, but never an unsafe part or a forbidden pair. It's shown only where it makes a directive approved in place of NOT MET. An approval is ignored if its reference is empty or only white space, and the first of the others is the one shown.

**The whole call fails** in three ways, even if the directive at fault applies to nothing or the fleet is empty.
- It fails with an `InvalidDirective`, before the lookup is asked anything, if a directive has an empty option, or has no options and no unsafe parts. The failure has the earliest such directive's `name` and `position`, and its earliest `empty_option`, if any.
- It fails with a `Cycle`, whose `parts` go round it, if a part under `applies_to` or in any option leads into a cycle of replacements.
- It fails with your lookup's own failure.

## Reading a status
A `Status` has the `assembly`'s name, `is_compliant()`, its `forbidden_pairs` (each once, as `first` and `second`), and a `DirectiveStatus` for each of the `directives`, in order.

A `DirectiveStatus` has a `name` and a `verdict()`, which is `:met`, `:approved`, `:not_met` or `:not_applicable`. It has a reference in `approved_by` only if it's approved, and an `assessment` only if it applies. An approved directive still lists its missing parts, so look at the verdict before you order any.

| In an `Assessment` | What it is |
|-|-|
| `applies` | A shortest `Chain` that makes the directive apply, or none if it applies to every assembly |
| `option`, `option_count` | Which option is shown, if there are any, and how many there are |
| `findings` | `:met(chain)` or `:missing(part)` for each part of that option, in order |
| `needs_replacement` | The missing parts that this directive calls unsafe, in the same order. Order a replacement for each, and not the number itself |
| `unsafe_parts` | Each unsafe number that's installed, in the directive's order, as its `part` and the `positions` of its copies |

A `Chain` has the `parts` from the named one to the installed one, and the `position` of that last part in `installed`. Positions and options count from 0 in the data, and from 1 in the printed text.

No name, reference or part number can add a line to a printed status, report or failure of this package. Control characters and U+2028 and U+2029 are shown as `\n`, `\r`, `\t` or in hex, like `\u{1B}`, and all else is printed as it is, even a backslash. The data keeps the exact text, so escape any field that you print yourself.

## Checking a plain list of parts
`check(required, fleet, lookup)` judges one list of required parts as an option is judged, and returns a `Report` for each assembly. It ignores approvals and accepts an empty list. It fails with your lookup's failure, or with a `Cycle` that a required part leads into.

A `Report` has `assembly`, `findings` and `forbidden_pairs` as above, and `missing_parts()`. Its `is_compliant()` is true when no part is missing and no pair is forbidden.

## Limits
These can leave an assembly compliant when you might not expect it.
- An approval excuses every missing part of its directive, including one that's taken off later. It counts whether or not the authority issued its reference.
- A directive stops applying once the part that made it apply comes off, and it misses an unsafe part that `applies_to` doesn't lead to. Naming the housing under `applies_to` avoids both.
- One new part meets a requirement however many old ones are installed.
- Only the exact pairs that the catalog lists are forbidden, so a replacement doesn't inherit the older part's restrictions.
- A mistyped part can hide a forbidden pair if your lookup returns `Entry {}` for it. So can a mistyped number in `incompatible_with`, which is never looked up, so check those as you load the catalog.
- A cycle isn't reported if only installed or unsafe parts lead to it.
- If the catalog changes during a call, a verdict may rest on entries from before and after the change. Have the lookup read a snapshot if that matters.

There are also limits to what you can do with the package.
- A missing part isn't checked against forbidden pairs or other directives, so check the planned work again before it's done.
- A `Status` can't be saved as JSON directly. Copy what you need into types of your own.
- Assemblies of thousands of different numbers are slow, and so are very long lists in directives, entries or approvals, and thousands of numbers that can stand in for each other. Checking 2,000 assemblies of 200 parts against 100 short directives takes a second or two, but took 44 seconds with 1,000 numbers under each `applies_to`. Copies of one part are cheap, even 400,000 of them.
- Your lookup may panic or never return, and one that makes up replacements without end runs the call out of memory. The compiler takes a host's word that an operation is `readonly`, and in a web page that still allows a plain request (`stet doc 16.3`).

## What's proved
`stet prove` proves these for every input. They're about the data and not the printed text, and "the catalog" means the answers that your lookup gave during the call.

Whenever either call returns:
- A required part is met only by an installed part of its own that the directive doesn't call unsafe, and as few parts as possible are called missing.
- Every step in a chain is an entry in the catalog, from the older part to the newer. A chain never repeats a part or steps back, and no shorter one joins the same two parts.
- Each of an assembly's forbidden pairs is named once, and no others are.
- An assembly is compliant exactly when the rules above say so. A report's `missing_parts()` has every missing number, and no other.
- The lookup was asked about every part that's installed, required or in a directive, and no part that's required or under `applies_to` leads into a cycle.

Whenever `check_directives` returns:
- Whether a directive applies, the option shown, its verdict and `approved_by` all follow the rules above, and the chain under `applies` is a shortest one.
- An assembly is never compliant while it holds a part that a directive which applies to it calls unsafe, whatever approvals it carries.
- `needs_replacement` and `unsafe_parts` have just the numbers that they should, and the second has the position of every copy.

Even when a call fails:
- `check_directives` refuses exactly the directives described above, names the earliest, and asks the lookup nothing.
- A cycle that's reported is in the catalog, and a part that's required or under `applies_to` leads to it.
- The lookup is never asked about a part twice, or about one that neither your input nor its own answers named.
- The package's own code never panics or loops forever.

The proofs were run with a lookup that can't fail and one that fails with an Int, whose place your own failure takes. They say nothing of a `Cycle` or an `InvalidDirective` that your lookup fails with itself.

## What's only tested
`stet test --scripts` tests the rest.
- The printed text and its escapes are tried on examples and with random text in every field (tests/).
- Both calls are compared with a slow model that tries every possibility on five part numbers (tests/model/). That checks that the claims say what was meant. It also covers the order and repeats in the lists of parts, that a part meets its own number first, that an unsafe part's replacements aren't followed, that approvals change no assessment, and that a reported cycle repeats only its first part. tests/wide.tests tries `check` with 40 numbers.
- Examples show that each question reaches your lookup unchanged, that it's asked no others, and that its failure is passed on.
- Scripts in test/ check time and memory on large inputs, that the compiler refuses a lookup which edits the catalog, and that the example above prints what's shown.

slow/added_to_a_project.sh checks that `stet add` warns of no panic or endless loop. It takes a minute, so run it by hand from this folder.
