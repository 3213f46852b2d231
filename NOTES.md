# Notes

## Open questions about the spec
- **May one installed part satisfy two required parts?** We say no, as the safer answer: each required part needs an installed part of its own, and a number that is listed twice needs two. So an assembly in which one new part does the work of two old ones is reported as missing a part.
- **How much does a cycle spoil?** If the replacements of a required part lead into a cycle, nobody can tell which of those parts is newer. So the whole check fails with that cycle, even for assemblies that hold the required part itself.
- **Should a cycle that no required part leads to be reported?** We say no, though the spec says just "a cycle in the catalog". If X and Y replace each other and both are installed, their entries are read, and the assembly can still be compliant with no word of the cycle. No verdict depends on such a cycle. Failing on it would let one bad entry for an unrelated bolt hold up a whole fleet.
- **Does a newer part inherit the mixing restrictions of the part that it replaces?** We say no. Only the pairs that the catalog lists are forbidden. So if PUMP-1 may not be mixed with SEAL-1, its replacement PUMP-2 may be, unless that pair is listed too.
- **Should part numbers be checked?** We compare them exactly, and leave unknown ones to the lookup. A mistyped number in `incompatible_with` is never looked up, so it forbids nothing. Looking those up too would catch it, but would take more questions, and fail on a restriction about a part that has left the catalog.
- **May the catalog change while a check runs?** We allow it, and keep the first answer for each part. Different parts may still be read before and after an edit, which only the caller can prevent, by reading from a snapshot. Without one, an edit that moves a restriction from one part's entry to the other's can hide the pair.

## Rules that must always hold
1. An assembly is compliant only if every required part is installed, or a replacement for it is, and no installed part is counted twice.
2. A chain never steps from a newer part back to an older one.
3. Every step in a chain is an entry in the catalog.
4. A cycle in the catalog is never followed, and is reported if a required part leads to it.
5. An assembly is compliant only if none of its installed parts form a forbidden pair.
6. An assembly that meets the directive is never refused.
7. Checking never changes the catalog.
8. A check uses one entry for each part, even if the catalog changes while it runs.

## Other rules
- A part that the catalog lists as its own replacement is a cycle, and so are two parts that replace each other.
- A part that is listed as incompatible with itself may be installed once, but not twice.
- If several installed parts would serve equally well, a report may name any of them.
- A directive that requires no parts is met by any assembly that has no forbidden pair.
