# Notes

## Open questions about the spec
None.

## Rules that must always hold
1. The tree that `build` gives satisfies every answer, and every statement that any of my partial trees makes.
2. Every tree that I get has each of my items that I didn't leave out exactly once, and nothing else.
3. I'm only told of a failure when no tree could satisfy all the statements.
4. A failure blames only statements that were really made, and those alone are enough to rule out every tree. They're one conflict, and each is needed: without any one of them, some tree satisfies the others.
5. When I ask to drop conflicts, in either way, a statement is only given up if it can't hold together with kept statements that are at least as trusted.
6. Nothing is given up silently: the dropped statements are exactly those that the tree doesn't satisfy.
7. Adding, changing or removing an opinion never changes what a more trusted one loses. In `build_dropping_conflicts`, that goes for an equally trusted earlier one too.
8. Reordering my opinions never changes the groups that agreement gives, or what each opinion loses.
9. Moving one item of agreement's tree, into any group or beside any branch, never keeps more statements of the lowest trust, unless it costs a more trusted opinion a statement. A statement counts once for each opinion that makes it.
10. Trimming never makes a new group.
11. A left-out item never appears in a tree, a failure or a dropped statement.
12. A statement about a left-out item never causes a failure, and never costs anyone another statement. For the other rules, it was never made.
13. Take the opinions of one trust that are given at least n times, for any n. If they can all hold together with what more trusted opinions keep, agreement costs that trust no more statements than its other opinions make, counting each copy. Opinions that make the same statements are copies, whoever gave them.
14. Any name reads back as it was written.

## Other rules
- Items are compared byte for byte, so `Cat` and `cat` are two items. Any text is a name, even an empty one.
- A tree or a statement that names an item twice is refused, with `RepeatedItem`.
- A flat group, such as `(a, b, c)`, makes no statement about its members alone, so another opinion may divide it. A flat tree makes none at all, but still casts its votes.
- A group of one is just its member. No opinions give an empty tree, whose text is empty and which has no root.
- A result's branches are in the order that their items were first mentioned. An answer mentions its pair in byte order, and then its odd one.
- Items that only skipped answers name stay in the tree, as the last branches of the root, in byte order. So the one answer `ax|b`, leaving out x, gives `(a, b)`.
- A result has only the groups that the statements force at each division. Other trees may satisfy them too.
- Trust isn't a vote: any number of less trusted opinions can't outweigh one. In `build_dropping_conflicts`, nor can equally trusted later ones. In neither way need the number of dropped statements be the least possible.
- Where a partial tree could lose either of two statements, `build_dropping_conflicts` chooses from that tree and the opinions that outrank it. Writing the same groups in another order may change its choice, and so may passing an answer that outranks it as a tree of three items.
- Agreement settles ties by the items' names, so renaming an item may change its tree. Unplaced items are allowed to change how a tie falls too. Authors, and the order of a partial tree's branches, have no say.
- A partial tree loses single statements, and never an item. A statement that two opinions make is dropped once for each.
- Dropped statements are listed from the most trusted opinion down, and with equal trust the earlier opinion comes first.
- The support of a tree of one item lists that item, with no statements.
- A percentage outside 0 to 100 is refused even if the tree has no groups to trim.
- If there are several conflicts, a failure may cite any one of them, and not only the smallest.
- In a tree's text, spaces and no-break spaces around a name or a group are ignored, and a final semicolon is optional. Newick's branch lengths, group names and comments are refused.
