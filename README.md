# interchange
Decides whether the parts installed on aircraft assemblies satisfy an airworthiness directive, even when newer part numbers have superseded the ones that it names. For each assembly, it shows the replacement chains that it relied on, and names any missing part or forbidden pair.

`check` takes one list of required parts. `check_directives` takes [whole directives](#whole-directives), which also say which assemblies they cover, which parts must come off, and what options there are. It also accepts an assembly's [approvals](#approvals).

Add it to your project with `stet add PATH/TO/THIS/FOLDER parts/interchange`. Then:

```stet
import parts/interchange { Assembly, Entry }

data UnknownPart { part: Text }

fn main() {
  var catalog = Map<Text, Entry>()
  catalog["PUMP-1"] = Entry { replaced_by: ["PUMP-2"] }
  catalog["PUMP-2"] = Entry { replaced_by: ["PUMP-3"] }
  catalog["PUMP-3"] = Entry { incompatible_with: ["SEAL-1"] }
  catalog["SEAL-1"] = Entry {}
  catalog["SEAL-2"] = Entry {}

  fleet = [
    Assembly { name: "left", installed: ["PUMP-3", "SEAL-2"] },
    Assembly { name: "right", installed: ["PUMP-3", "SEAL-1"] },
    Assembly { name: "spare", installed: ["SEAL-1"] },
  ]

  // A mistyped number would have no restrictions, so the lookup fails for a part it doesn't know.
  reports =
    interchange.check(["PUMP-1"], fleet, part => catalog.get(part) else fail UnknownPart { part })
  for report in reports { Console.print("{report}") }
}
```

It prints:

```text
left: compliant
  met: PUMP-1 -> PUMP-2 -> PUMP-3
right: NOT COMPLIANT
  met: PUMP-1 -> PUMP-2 -> PUMP-3
  forbidden pair: PUMP-3 with SEAL-1
spare: NOT COMPLIANT
  missing: PUMP-1
```

demo/main.stet is a longer example, which makes both calls, shows an approval, writes a work order and handles a cycle. Build it with `stet build demo/main.stet -o tmp/demo`.

## Calling `check`
`check(required, assemblies, lookup)` returns a `Report` for each assembly, in order.

- **Each required part needs an installed part of its own.** To require two of a part, list it twice. A part meets a requirement for its own number first, and the rest are shared out so that as few as possible are missing.
- **The lookup** returns a part's `Entry`: the newer parts that it's `replaced_by`, and the parts that it's `incompatible_with`. Either part's entry can forbid a pair, and it counts even if the directive names neither. The lookup may read a file or a database, but the compiler refuses one that writes to them, or changes a variable outside it. However large the fleet, it's asked about each part at most once.
- **Part numbers are compared exactly,** so `seal-1` isn't `SEAL-1`, and has none of its restrictions. So have the lookup fail for an unknown part, as above. If it returns `Entry {}`, a mistyped part can hide a forbidden pair. A mistyped number in `incompatible_with` hides one too, and is never looked up, so check those as you load the catalog.
- **It fails** with your lookup's own failure, or with a `Cycle` if a required part's replacements lead into one. Then there are no reports.

| In a `Report` | What it is |
|-|-|
| `assembly` | The assembly's name |
| `is_compliant()` | True if no part is missing and no pair is forbidden |
| `findings` | For each required part, `:met(chain)` or `:missing(part)`. `chain.parts` is a shortest chain from the required part to the installed one, and `chain.position` is where that is in `installed` |
| `missing_parts()` | Just the missing ones |
| `forbidden_pairs` | Each pair once, as `first` and `second` |

Checking 20,000 assemblies of 200 parts against 20 required parts takes about a second. Copies of a part are cheap, so an assembly of 400,000 rivets takes a fraction of a second. What costs more is different part numbers: an assembly's time usually grows with its numbers, the required ones, and how many of the first can stand in for each of the second. It grows faster if thousands of them can stand in for each other, and 2,000 in one line of replacements can take several seconds.

## Whole directives
`check_directives(directives, assemblies, lookup)` returns a `Status` for each assembly, in order.

```stet
import parts/interchange { Assembly, Directive, Entry }

data UnknownPart { part: Text }

fn main() {
  var catalog = Map<Text, Entry>()
  catalog["PUMP-1"] = Entry { replaced_by: ["PUMP-2"] }
  catalog["PUMP-2"] = Entry { replaced_by: ["PUMP-3"] }
  for part in ["PUMP-3", "UNIT-9", "HINGE"] { catalog[part] = Entry {} }

  directives = [
    Directive {
      name: "AD-1",
      applies_to: ["PUMP-1"],
      unsafe: ["PUMP-1"],
      options: [["PUMP-2"], ["UNIT-9"]],
    },
  ]

  fleet = [
    Assembly { name: "half", installed: ["PUMP-1", "PUMP-2"] },
    Assembly { name: "done", installed: ["PUMP-3"] },
    Assembly { name: "door", installed: ["HINGE"] },
  ]

  statuses = interchange.check_directives(directives, fleet, part => catalog.get(part)
      else fail UnknownPart { part })
  for status in statuses { Console.print("{status}") }
}
```

It prints:

```text
half: NOT COMPLIANT
  AD-1: NOT MET
    applies: PUMP-1
    option 1 of 2
    met: PUMP-2
    unsafe: PUMP-1 (1 installed)
done: compliant
  AD-1: met
    applies: PUMP-1 -> PUMP-2 -> PUMP-3
    option 1 of 2
    met: PUMP-2 -> PUMP-3
door: compliant
  AD-1: not applicable
```

A list that you leave out is empty.

- **`applies_to`.** A directive applies to an assembly that holds one of these parts, or a part that a chain of replacements leads to from one. That part may still meet a requirement. With an empty list, it applies to every assembly.
- **`unsafe`.** Just these exact numbers must come off. An unsafe part meets none of this directive's requirements, but a chain may pass through its number. Holding one doesn't by itself make the directive apply. An option may name one, so that any later part will do. If that's missing, the line reads `missing: a replacement for PUMP-1`, even if the catalog has none yet.
- **`options`.** Each is a list of required parts, judged as `check` does. They can't be combined. The status shows the one with the fewest missing parts, the earliest in a tie. With no options, the unsafe parts just have to come off.
- **A directive that applies is met** if the option shown has nothing missing, and none of its unsafe parts is installed. Each is judged alone, so one installed part may serve several.
- **The lookup** is as for `check`. It's asked about every part that's installed or that a directive names, so a strict one catches a mistyped number. An unsafe part's replacements aren't followed just because it's unsafe.
- **It refuses a directive that has an empty option, or has no options and no unsafe parts.** A blank cell or a mistyped column can make one, and it would pass an assembly that hasn't had the work done. The whole call fails with an `InvalidDirective` before the lookup is asked anything, even if that directive applies to nothing or there are no assemblies.
- **It also fails** with your lookup's own failure, or with a `Cycle` that a part under `applies_to` or in any option leads to, even if that directive applies to nothing. Then there are no statuses.

| In a `Status` | What it is |
|-|-|
| `assembly`, `forbidden_pairs` | As in a `Report` |
| `is_compliant()` | True if every directive that applies is met or approved, and no pair is forbidden |
| `directives` | A `DirectiveStatus` for each, in order. It has a `name`, a `verdict()` of `:met`, `:approved`, `:not_met` or `:not_applicable`, and an `assessment`, which is none if it doesn't apply. `approved_by` is the approval's reference if it's approved, and otherwise none |

| In an `Assessment` | What it is |
|-|-|
| `applies` | A shortest chain that makes the directive apply, with its `position` in `installed`. It's none if the directive applies to every assembly |
| `option`, `option_count` | Which option is shown, or none if there are none, and how many there are. `option` counts from 0, as positions do, and is printed from 1 |
| `findings` | As in a `Report`, for that option |
| `needs_replacement` | The missing parts that this directive calls unsafe, in the order of `findings`. Order a replacement for each and not the number itself, as the demo does |
| `unsafe_parts` | Each unsafe number that's installed, once and in the directive's order, as its `part` and the `positions` of its copies |

| In an `InvalidDirective` | What it is |
|-|-|
| `name`, `position` | The earliest directive that's refused, and where it is in `directives` |
| `empty_option` | Where its earliest empty option is, or none if it has no options and no unsafe parts |

Both places count from 0, and are printed from 1, as in `directive 2, AD-8: option 2 is empty` or `directive 1, AD-9: no options and no unsafe parts`. `check` refuses nothing of this kind, and accepts an empty list of required parts.

Checking 2,000 assemblies of 200 parts against 100 directives, each of which lists 15 parts, takes about a second and a half. It takes longer if most of an assembly's part numbers can stand in for each listed part: with all 200 in one line of replacements, five listed parts take over two seconds.

## Approvals
If the authority has approved another way to comply with a directive on one assembly, list that in the assembly's `approvals`. Import `Approval` too, and write:

```stet
Assembly {
  name: "repaired",
  installed: ["HINGE"],
  approvals: [Approval { directive: "AD-7", reference: "AMOC-17" }],
}
```

Against `Directive { name: "AD-7", options: [["UNIT-9"]] }`, its status is:

```text
repaired: compliant
  AD-7: approved by AMOC-17
    missing: UNIT-9
```

- **An approval excuses missing parts.** The directive is `:approved` in place of `:not_met`, and doesn't count against the assembly. Its `assessment` still has what's missing, so look at `verdict()` before you order parts, as the demo does.
- **It doesn't excuse an unsafe part or a forbidden pair.** While one of the directive's unsafe parts is installed, the directive stays NOT MET, and the approval isn't shown.
- **It isn't shown if it isn't needed,** because the directive is met or doesn't apply.
- **A blank reference is no approval.** One that's empty or only white space, including no-break and zero-width spaces, is ignored, and doesn't hide a later one. Any other reference is kept as you give it.
- **Names are compared exactly.** An approval covers every directive with that name, and is ignored if the call has none. If several name one directive, the first is shown.
- **`check` ignores approvals.**

The list is searched for each directive that applies. With 500 approvals on each of 2,000 assemblies, that adds little to the time above, but 100,000 on one assembly against 30,000 directives take about six seconds.

## The printed text
No name, reference or part number adds a line to a printed `Report`, `Status`, `Cycle` or `InvalidDirective`. A line feed is shown as `\n`, a carriage return as `\r` and a tab as `\t`. Any other character from U+0000 to U+001F or U+007F to U+009F, and U+2028 and U+2029, is shown in hex, like `\u{1B}`. All else is printed as it is, even a backslash.

The data keeps the exact text. So if you print its fields yourself, as the demo's work order does, escape any that come from outside. That goes for a part of a status too, such as a `Finding`, which Stet prints in its own notation.

## What's proved
"The catalog" here means the answers that your lookup gave during the call. It's never asked about a part twice, so there's just one answer for each.

Both calls judge a list of required parts. For `check_directives`, that's the option shown, and the directive's unsafe parts meet none of it. Whenever either call returns:
- A required part is met only by an installed part of its own, with a chain from the one to the other.
- Every step in a chain is an entry in the catalog, from the older part to the newer. A chain never repeats a part or steps back to an older one.
- No shorter chain joins the same two parts. Another installed part may have had a shorter one.
- As few parts as possible are called missing. If one is, every installed part that could stand in for it meets another requirement.
- Each of an assembly's forbidden pairs is named once, and no others are. A compliant assembly has none.
- The lookup was asked about every part that's installed, required or named in a directive.
- No part that's required, under `applies_to` or in any option leads into a cycle.

For `check`:
- An assembly is compliant exactly when no part is missing and no pair is forbidden.
- `missing_parts()` has every missing number, and no other.

For `check_directives`:
- A call is refused exactly when a directive has an empty option, or has no options and no unsafe parts. The refusal names the earliest such directive and its earliest empty option, and the lookup is asked nothing.
- An assembly is compliant exactly when every directive that applies is met or approved, and no pair is forbidden.
- A directive applies exactly when its `applies_to` is empty, or the assembly holds one of those parts or a replacement for one. The chain that shows this is a shortest one.
- The option shown has the fewest missing parts, and is the earliest in a tie.
- A directive that applies is met exactly when no part is missing and none of its unsafe parts is installed. An approval never makes it met.
- It's approved exactly when a part is missing, none of its unsafe parts is installed, and that same assembly carries an approval with its name and a reference that isn't blank. `approved_by` is then the first such approval's reference, and otherwise none.
- An assembly is never compliant while it holds a part that a directive which applies to it calls unsafe, whatever approvals it carries.
- `needs_replacement` has every missing number that the directive calls unsafe, and no other.
- `unsafe_parts` has each of the directive's unsafe numbers that's installed, once, with the position of every copy, and nothing else.

And for every call of either, even one that fails:
- A cycle that it reports is in the catalog, step by step. A required part leads to it, or one under `applies_to` or in an option.
- It only asks about parts that are required, in a directive, installed, or named in an answer as a replacement. It never goes round a cycle.
- The package's own code never panics or loops forever.

### Where the proofs stop
- **They cover the data, and not the printed text.** That the text says what the data does is only tested.
- **Your input is taken at its word.** A pair is forbidden only if an entry lists those exact numbers, so a replacement doesn't inherit the older part's restrictions. An approval counts whether or not the authority issued its reference.
- **Your lookup is your own.** It may panic or never return. If it makes up new replacements without end, the check runs out of memory.
- **A live catalog isn't frozen.** Two parts' entries may be read before and after someone's edit, and a verdict rests on both. If that matters, have the lookup read a snapshot, or within one transaction.
- **Not every cycle is reported.** One that no part which is required, under `applies_to` or in an option leads to is ignored, even among the installed or unsafe parts.
- **The last step to your lookup is only tested:** that each question reaches it unchanged, and that it's asked no others.
- **The proofs were run with two kinds of lookup,** one that can't fail and one that fails with an Int. Your own failure, such as `UnknownPart` above, takes the Int's place and is only passed on. If your lookup fails with a `Cycle` or an `InvalidDirective` of its own, nothing is proved of that failure.
- Nothing is proved about time or memory.

## What the compiler checks
Checking never changes the catalog. The package uses no file or other port of its own, and the compiler refuses a lookup that edits a variable, writes a file or calls an operation that isn't `readonly`. test/readonly_lookup.sh tries all three on both calls. If a host provides your `readonly` operation, the compiler takes its word for that. In a web page, Stet's `readonly` stops less, and allows a plain request (`stet doc 16.3`).

## What's only tested
- That a part meets a requirement for its own number first, the order of `missing_parts()` and how often it repeats each number, and the printed text. These are tried on random directives of up to 40 parts (tests/wide.tests).
- The order of `unsafe_parts` and `needs_replacement`, how often the second repeats a number, that each of its parts is printed as `a replacement for`, that an unsafe part's replacements aren't followed, and that a part meets its own number first within an option (tests/model/). A status's printed text is tried on examples (tests/directives.tests, tests/approvals.tests).
- That no name, reference or part number adds a line, and how each character is shown. Every kind of line is tried with random text in each field, and with each character up to U+2100 (tests/printing.tests).
- That an assessment is the very same with and without approvals, down to which of several equally good parts it names (tests/model/).
- That a reported cycle repeats no part but its first, and that your lookup's failure is passed on unchanged.
- That the claims say what was meant. Reports and statuses are compared with a model that tries every possibility on five part numbers, even when each question gets a new answer (tests/model/).
- That `stet add` warns of no panic or endless loop (slow/added_to_a_project.sh). That takes a minute on a new machine, so it's run by hand, from this folder.
- Large inputs, such as a catalog with 500,000 parts in one line of replacements (test/large.stet).
- That thousands of copies of each part, in any order, fit within limits on time and memory (test/many_copies.stet).
- That 2,000 assemblies and 100 directives fit within limits on time and memory, even with 500 parts in each line of replacements, or 500 approvals on each assembly (test/many_directives.stet).
