# Notes

## Open questions about the spec
- **Which of two equally trusted statements is given up?** The spec doesn't say. The one from the later opinion is. Within one partial tree the package chooses, and always in the same way.
- **Does a group of three or more, as in `(a, b, c)`, say that no two of them are closer?** We take it to say nothing about them, since no three-item statement could express that. Another opinion may divide it.

## Rules that must always hold
1. The tree that I get satisfies every answer, and every statement that any of my partial trees makes.
2. The tree has each of my items exactly once, and nothing else.
3. I'm only told of a failure when no tree could satisfy all the statements.
4. A failure blames only statements that were really made, and those alone are enough to rule out every tree.
5. When I ask to drop conflicts, a statement is only given up if it can't hold together with kept statements that are at least as trusted.
6. Nothing is given up silently: the dropped statements are exactly those that the tree doesn't satisfy.
