# Reviews

## 2027-01-07, of commit 75d7667
**No bug found.**

### What I tried
- 40,000 random calls of `check` and `check_directives`, against a separately written model of both the data and the printed text. They had up to 60 part numbers, with ties, copies, cycles, unknown parts, shared directive names, approvals, and odd text such as empty numbers, accents and ` -> `. All agreed.
- Size. 2,000 assemblies of 200 parts took 0.9 s against 100 directives, and 9 s and 1.4 GB against 1,000. A part with 80,000 replacements, 1,000 levels of branching replacements, 100,000 different required parts and 300,000 required copies each took under half a second. The slowest input was contrived: 100,000 different required parts that all share one replacement took 10 to 31 s on one assembly.
- The demo, and README.md's three examples in a new project, which print what it says.
- Lookups that read a file, call a stored function or call `check` themselves, and calls from several tasks at once. Lookups that remove or rename a file, or change a variable, are refused.

### For the owner to decide
Each of these follows README.md or NOTES.md, but could hurt a user. I saw each one. PUMP-1 is replaced by PUMP-2, and PUMP-2 by PUMP-3.

**New with approvals**
1. **An approved repair can't keep an unsafe part.** AD-1 applies to PUMP-1, calls it unsafe and requires PUMP-2. An assembly with [PUMP-1] and AMOC-17 for AD-1 is NOT COMPLIANT, with no word of the approval. The ticket says `approved by AMOC-17`, so planners would still correct this status by hand. It's the open question in NOTES.md.
2. **A blank reference passes an assembly.** With an approval whose reference is "", an assembly that lacks its parts is compliant, and its line ends at `approved by`. That also hides a real reference later in the list. A caller who makes an approval from each row of a sheet, blank or not, would pass the whole fleet. Should it be refused?
3. **An approval excuses every missing part.** With the option [HINGE, PUMP-2], an approved assembly is compliant with neither. So an approval for a repaired hinge also covers a pump that's taken off later. The ticket asks for this.
4. **Text can look like a verdict.** The reference "R\nb: compliant" prints a line `b: compliant`. The data is right.

**Older**

5. **An empty option meets a directive.** With the options [PUMP-2] and [], an assembly with [PUMP-1] is compliant, by `option 2 of 2`. A blank row in the caller's data would do that.
6. **An unsafe part passes if `applies_to` doesn't lead to it.** With `applies_to` [PUMP-2] and `unsafe` [PUMP-1], an assembly with [PUMP-1] is compliant, as not applicable. An earlier ticket asked for this.
7. **The missing part may be the unsafe one.** With `unsafe` [PUMP-1] and the option [PUMP-1], which only a replacement can meet, the status says `missing: PUMP-1`. A work order written as in the demo would say to install it.

Three more behave as the owner has already settled in NOTES.md, and each leaves an assembly compliant with no warning: a mistyped number in `incompatible_with`, a replacement for a part that has a mixing restriction, and a cycle among installed parts that no required part leads to.
