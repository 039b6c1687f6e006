# Notes

## Open questions about the spec
None.

## Rules that must always hold
1. The tree that `build` gives satisfies every answer, and every statement that any of my partial trees makes. I'm only told of a failure when no tree could satisfy them all.
2. Every tree that I get has each of my items exactly once, and nothing else, apart from those that I left out. A left-out item never appears in a tree, a failure or a dropped statement. A statement about one counts as never made, so it never causes a failure or costs anyone another statement.
3. A failure blames only statements that were really made, and those alone are enough to rule out every tree. They're one conflict, and each is needed: without any one of them, some tree satisfies the others.
4. When I ask to drop conflicts, in either way, a statement is only given up if it can't hold together with kept statements that are at least as trusted.
5. Nothing is given up silently: the dropped statements are exactly those that the tree doesn't satisfy.
6. Adding, changing or removing an opinion never changes what a more trusted one loses. In `build_dropping_conflicts`, that goes for an equally trusted earlier one too.
7. Reordering my opinions never changes the groups that agreement gives, or what each opinion loses.
8. Moving one item of agreement's tree, into any group or beside any branch, never keeps more statements of the lowest trust, unless it costs a more trusted opinion a statement. A statement counts once for each opinion that makes it.
9. Take the opinions of one trust that are given at least n times, for any n. If they can all hold together with what more trusted opinions keep, agreement costs that trust no more statements than its other opinions make, counting each copy. Opinions that make the same statements are copies, whoever gave them.
10. Trimming never makes a new group.
11. Any name reads back as it was written.

## Other rules
- Items are compared byte for byte, so `Cat` and `cat` are two items. Any text is a name, even an empty one.
- A tree or a statement that names an item twice is refused, with `RepeatedItem`.
- A group of one is just its member. No opinions give an empty tree, whose text is empty and which has no root.
- A result's branches are in the order that their items were first mentioned, even by a flat tree. An answer mentions its pair in byte order, and then its odd one.
- A result has only the groups that the statements force at each division. Other trees may satisfy them too, so another opinion may divide a flat group such as `(a, b, c)`.
- A partial tree loses single statements, and never an item. In neither way of dropping need their number be the least possible.
- Where a partial tree could lose either of two statements, `build_dropping_conflicts` chooses from that tree and the opinions that outrank it. Writing the same groups in another order may change its choice, and so may passing an answer that outranks it as a tree of three items.
- Renaming an item may change how a tie falls in agreement, and adding unplaced items is allowed to as well.
- The support of a tree of one item lists that item, with no statements.
- A percentage outside 0 to 100 is refused even if the tree has no groups to trim.
- In a tree's text, spaces around a name or a group are ignored, and a final semicolon is optional. Newick's branch lengths, group names and comments are refused.
