# Notes

## Open questions about the spec
None.

## Rules that must always hold
These hold for both calls. For `check_directives`, the required parts are those of one option of a directive that applies.

1. An assembly is compliant exactly when it has no forbidden pair, and every directive that applies to it is met or approved. For `check`, every required part has to be met.
2. A required part is met only by an installed part of its own, which is that part or a replacement for it. No directive is met by an empty option, or by asking for nothing.
3. Every step in a chain is an entry in the catalog, and never goes from a newer part back to an older one.
4. A cycle in the catalog is never followed. It's reported if a required part leads to it, or a part under `applies_to` or in any option of any directive.
5. A directive is called not applicable only if the assembly holds none of the parts that it applies to, and no replacement for one.
6. An assembly is never compliant while it holds a part that a directive which applies to it calls unsafe, and a status never prints that directive's unsafe number as the part to fit.
7. Only an approval makes a directive approved, and all that it does is excuse missing parts. It never makes a directive met, and counts only for the assembly that carries it, for directives with the name that it gives, and if its reference isn't blank.
8. Checking never changes the catalog, and a call uses one entry for each part, even if the catalog changes while it runs.
9. No name, reference or part number adds a line to the printed text.

## Other rules
- A cycle that's reported fails the call even for assemblies that hold the required part itself.
- A part that the catalog lists as its own replacement is a cycle, and so are two parts that replace each other.
- If a call could fail in several ways, such as a cycle and an unknown part, it fails with the first that it meets. A refused directive always comes first.
- A part that is listed as incompatible with itself may be installed once, but not twice.
- If several installed parts would serve equally well, a report or a status may name any of them.
- The part that makes a directive apply may also meet one of its requirements.
- A status asks for a replacement for an unsafe number even if the catalog has none yet.
- Two directives may have the same name, and each gets its own line.
- An approval that names no directive in the call is ignored.
- A blank part number isn't an empty option, and goes to the lookup like any other.
- A reference is blank if it has only Unicode white space and the zero-width characters U+200B to U+200D, U+2060 and U+FEFF. Other invisible characters, such as a direction mark, make it count.
- The control characters that are escaped are U+0000 to U+001F and U+007F to U+009F.
