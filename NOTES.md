# Notes

## Open questions about the spec
- **Which of two equally trusted statements is given up?** The spec doesn't say. The one from the later opinion is. Within one partial tree the package chooses, from that tree and the opinions that outrank it. Writing the same groups in another order may change its choice.
- **How large a study does dropping have to handle?** The spec gives no sizes, and says "several people". There's no limit, but thousands of conflicting trees take minutes, and one conflict in a tree of tens of thousands of items can use up the memory (README.md, Speed). The alternative is a search that only redoes the part that changed, and a dropped list that's worked out as it's read.
- **Does a group of three or more, as in `(a, b, c)`, say that no two of them are closer?** We take it to say nothing about them, since no three-item statement could express that. Another opinion may divide it.

## Rules that must always hold
1. The tree that I get satisfies every answer, and every statement that any of my partial trees makes.
2. The tree has each of my items exactly once, and nothing else.
3. I'm only told of a failure when no tree could satisfy all the statements.
4. A failure blames only statements that were really made, and those alone are enough to rule out every tree.
5. When I ask to drop conflicts, a statement is only given up if it can't hold together with kept statements that are at least as trusted.
6. Nothing is given up silently: the dropped statements are exactly those that the tree doesn't satisfy.
7. Adding, changing or removing an opinion never changes what a more trusted one loses, or an equally trusted earlier one.

## Other rules
- Items are compared byte for byte, so `Cat` and `cat` are two items. Any text is a name, even an empty one.
- A tree or a statement that names an item twice is refused, with `RepeatedItem`.
- A group of one is just its member. No opinions give an empty tree, whose text is empty and which has no root.
- A result's branches are in the order that their items were first mentioned. An answer mentions its pair in byte order, and then its odd one.
- A result has only the groups that the statements force at each division. Other trees may satisfy them too.
- Trust isn't a vote: any number of equally or less trusted later opinions can't outweigh one. So the number of dropped statements needn't be the least possible.
- A partial tree loses single statements, and never an item. A statement that two opinions make is dropped once for each.
- Dropped statements are listed from the most trusted opinion down, and with equal trust the earlier opinion comes first.
- A tangle is one conflict, even if there are several. It's trimmed, but needn't be the smallest.
- In a tree's text, spaces around a bare name are ignored, and a final semicolon is optional. Newick's branch lengths, group names and comments are refused.
