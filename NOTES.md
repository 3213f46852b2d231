# Notes

## Open questions about the spec
None.

## Rules that must always hold
These hold for `check` and for `check_directives`. For the second, the required parts are those of one option of a directive that applies. Only the second looks at approvals.

1. An assembly is compliant only if every required part is installed, or a replacement for it is, or the assembly carries an approval for the directive that requires it. No installed part is counted twice for one directive.
2. A chain never steps from a newer part back to an older one.
3. Every step in a chain is an entry in the catalog.
4. A cycle in the catalog is never followed. It's reported if a required part leads to it, or a part under "applies to" or in any option of any directive.
5. An assembly is compliant only if none of its installed parts form a forbidden pair.
6. An assembly is never refused if every directive that applies to it is met or approved, and it has no forbidden pair.
7. Checking never changes the catalog.
8. A call uses one entry for each part, even if the catalog changes while it runs.
9. An assembly is never compliant while it holds a part that a directive which applies to it calls unsafe, whatever approvals it carries.
10. A directive is called not applicable only if the assembly holds none of the parts that it applies to, and no replacement for one.
11. An approval affects only the assembly that carries it, and only directives with the name that it gives.
12. A directive is never shown as met because of an approval, and never as approved without one.
13. An assembly with no approvals is judged by its parts alone.
14. No directive is approved by a blank reference, or met by an empty option or by asking for nothing.
15. A status never prints a directive's own unsafe number as the part to fit.
16. No name, reference or part number adds a line to the printed text.

## Other rules
The owner has settled these seven:
- An approval never excuses an unsafe part. The directive stays NOT MET until that part comes off.
- Each required part needs an installed part of its own, and a number that is listed twice needs two. So an assembly in which one new part does the work of two old ones is missing a part.
- A cycle that's reported fails the whole call, even for assemblies that hold the required part itself.
- Any other cycle isn't reported, even if its parts are installed or are called unsafe. No verdict depends on it.
- A newer part doesn't inherit the mixing restrictions of the part that it replaces. Only the pairs that the catalog lists are forbidden.
- Part numbers are compared exactly, and unknown ones are left to the lookup. A number in `incompatible_with` isn't looked up, so a mistyped one forbids nothing.
- The catalog may change during a call, which keeps the first answer for each part. A caller who needs all the entries to be from one moment has to read from a snapshot.

And also:
- A part that the catalog lists as its own replacement is a cycle, and so are two parts that replace each other.
- A part that is listed as incompatible with itself may be installed once, but not twice.
- If several installed parts would serve equally well, a report or a status may name any of them.
- With no required parts, `check` passes any assembly that has no forbidden pair.
- Two directives may have the same name, and each gets its own line.
- A reference is blank if it has only Unicode white space and the zero-width characters U+200B to U+200D, U+2060 and U+FEFF. Other invisible characters, such as a direction mark, make it count.
- If a call could fail in several ways, such as a cycle and an unknown part, it fails with the first that it meets. A refused directive always comes first.
