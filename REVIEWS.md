# Reviews

## 2027-01-07, of commit 75d7667
**No bug found.**

### What I tried
- 40,000 random calls of `check` and `check_directives`, against a separately written model of both the data and the printed text. They had up to 60 part numbers, with ties, copies, cycles, unknown parts, shared directive names, approvals, and odd text such as empty numbers, accents and ` -> `. All agreed.
- Size. 2,000 assemblies of 200 parts took 0.9 s against 100 directives, and 9 s and 1.4 GB against 1,000. A part with 80,000 replacements, 1,000 levels of branching replacements, 100,000 different required parts and 300,000 required copies each took under half a second. The slowest input was contrived: 100,000 different required parts that all share one replacement took 10 to 31 s on one assembly.
- The demo, and README.md's three examples in a new project, which print what it says.
- Lookups that read a file, call a stored function or call `check` themselves, and calls from several tasks at once. Lookups that remove or rename a file, or change a variable, are refused.

### For the owner to decide
Each of these follows README.md or NOTES.md, but could hurt a user. I saw each one. PUMP-1 is replaced by PUMP-2, and PUMP-2 by PUMP-3.

**New with approvals**
1. **An approved repair can't keep an unsafe part.** AD-1 applies to PUMP-1, calls it unsafe and requires PUMP-2. An assembly with [PUMP-1] and AMOC-17 for AD-1 is NOT COMPLIANT, with no word of the approval. The ticket says `approved by AMOC-17`, so planners would still correct this status by hand. It's the open question in NOTES.md.
2. **A blank reference passes an assembly.** With an approval whose reference is "", an assembly that lacks its parts is compliant, and its line ends at `approved by`. That also hides a real reference later in the list. A caller who makes an approval from each row of a sheet, blank or not, would pass the whole fleet. Should it be refused?
3. **An approval excuses every missing part.** With the option [HINGE, PUMP-2], an approved assembly is compliant with neither. So an approval for a repaired hinge also covers a pump that's taken off later. The ticket asks for this.
4. **Text can look like a verdict.** The reference "R\nb: compliant" prints a line `b: compliant`. The data is right.

**Older**

5. **An empty option meets a directive.** With the options [PUMP-2] and [], an assembly with [PUMP-1] is compliant, by `option 2 of 2`. A blank row in the caller's data would do that.
6. **An unsafe part passes if `applies_to` doesn't lead to it.** With `applies_to` [PUMP-2] and `unsafe` [PUMP-1], an assembly with [PUMP-1] is compliant, as not applicable. An earlier ticket asked for this.
7. **The missing part may be the unsafe one.** With `unsafe` [PUMP-1] and the option [PUMP-1], which only a replacement can meet, the status says `missing: PUMP-1`. A work order written as in the demo would say to install it.

Three more behave as the owner has already settled in NOTES.md, and each leaves an assembly compliant with no warning: a mistyped number in `incompatible_with`, a replacement for a part that has a mixing restriction, and a cycle among installed parts that no required part leads to.

## 2027-01-07, second review, of commit 6e8cf59
**No bug found.** This one looked where the first didn't, from a new project that added the package.

### What I tried
- 2,000 inputs built from a known answer, with up to 500 part numbers and 1,000 required parts. Each missed just as many parts as were taken off, and each part met its own number first. The two calls agreed, and a directive's status was the same alone as among others. Reordering the installed parts and the replacements changed no verdict, option or pair.
- A JavaScript build. It printed the same text as the native one for 100 of those inputs, and followed a chain of 200,000 steps.
- A lookup with two types of failure, and a cycle, from each place where a part can be named. Each came back as README.md says.
- Directives and fleets read from JSON, doing what a status asks and checking again, and `stet release` of the package, which passes.
- Growing one list at a time, with the answer unchanged. See 13.

### For the owner to decide
I saw each of these. No rule forbids them, but they could hurt a user. The numbers go on from the first review, and the catalog is the same.

8. **Taking the part off passes the assembly.** AD-1 applies to PUMP-1, calls it unsafe and requires PUMP-2. [HOUSING, PUMP-1] is NOT COMPLIANT, but with the work half done, [HOUSING] is compliant, as not applicable. So is an assembly whose list is empty. Naming the housing under `applies_to` would avoid the first.
9. **One new part covers any number of old ones.** A directive applies to PUMP-1 and requires PUMP-2, with nothing unsafe. [PUMP-1, PUMP-1, PUMP-2] is compliant. There's no way to require a part for each copy that makes the directive apply.
10. **A directive with only a name is met everywhere, and a typo can make one.** A caller who decodes a `Directive` from JSON with the keys `appliesTo`, `unsafe_parts` and `option` gets three empty lists, and no error. [PUMP-1] is then compliant, with `AD-1: met`. Should a directive with no options and no unsafe parts be refused?
11. **The missing part may be one that can't be installed.** VALVE-2 is incompatible with HOUSING, and the options are [VALVE-2] and [UNIT-9]. [HOUSING] shows `missing: VALVE-2`, which makes a forbidden pair once it's installed, though UNIT-9 would comply. Likewise, one directive may show `missing: PUMP-1` while another in the call would call it unsafe. Checking again catches both.
12. **A status can't be saved as JSON directly.** The compiler refuses `is json.Json` on a caller's record that holds a `Status`, and on `Status` itself. So the caller has to copy it into types of their own.
13. **Long lists slow every assembly, even where they change nothing.** README.md's notes on time don't warn of these. I didn't count them as bugs, since each is far beyond the ticket's 200 parts and "a few parts" for each directive. The first matters if an assembly may be a whole aircraft.

| Input | Time | With the same verdicts |
|-|-|-|
| 300 assemblies of 20,000 different numbers, and 1,000 directives that all apply, with two short options each | 108 s | 6 s without the parts that no directive leads to, and 1 s more to check those for pairs |
| 2,000 assemblies of 200 parts, and 100 directives that each list 1,000 absent numbers under `applies_to` | 44 s | 1.4 s with 100 such numbers |
| The same fleet, and each directive's `applies_to` lists a whole line of 100 replacements | 14 s | 0.5 s with lines of 20 |
| The same fleet, no directives, and each part is incompatible with 1,000 absent numbers | 5 s | 0.5 s with 100 |
