# Reviews

## 2027-01-08, at 2559836
`ab|c` is the answer that a and b are closer to each other than to c. Trust is 0 unless given.

### What I tried
- About 31,000 random studies of up to 24 items, against a model of my own. They had ties, repeated opinions, empty trees, the least and greatest trusts, and items left out. I checked the trees, their branch order, failures, dropped lists, `support` and `trim`. I also reordered the opinions, changed or removed the weaker ones, and tried every move of one item on up to 12 items. None of NOTES.md's twelve numbered rules broke, and nothing panicked.
- Studies made from a known tree with one dissenter, and what their failures cite.
- Writing and reading back names with each of the first 70,000 code points, some malformed texts, and README.md's examples. I found nothing wrong.
- Times for 300,000 tied answers, one to 50,000 levels of trust, opposite deep trees, small conflicts in large trees, and leaving out all but 50 of 300,000 items.

### Bug
**A failure blames bystanders, and can mix several conflicts.** NOTES.md says "A tangle is one conflict, even if there are several. It leaves out bystanders, but needn't be the smallest."

- Input: `build` of `ab|c`, `ac|b`, `ad|b`, in that order.
  - Right answer: the items a, b and c, citing opinions 0 and 1. Opinion 2 is a bystander. Nobody else mentions d, so its answer can be added to any tree, and has no part in any conflict.
  - What it did: it gave the items a, d, b and c, and cited opinion 2 first, then 0 and 1. The same three as partial trees do the same. With `ad|b` first, the failure is right.
- Input: `ab|c`, `ac|b`, and then 1,000 answers that each bring in a new item: x1 and a against b, x2 and x1 against b, and so on.
  - Right answer: the same three items and two citations.
  - What it did: it gave 1,003 items, and cited all 1,002 opinions.
- Input: `ab|c`, `ac|b`, `de|f`, `df|e`, `ad|b`, `bg|e`.
  - Right answer: one conflict, so opinions 0 and 1, or 2 and 3.
  - What it did: it cited all six, which is both conflicts and both bystanders.

Ordinary studies give huge failures too. I took 20,000 true answers about 1,000 items, and put before them one that directly contradicts the first. In 18 of 20 trials the failure cited 521 to 799 answers. Those always included the two that conflict by themselves.

### For the owner to decide
README.md names each of these gaps, so I don't count them as bugs.

1. **May one person beat a thousand in agreement?** Give `ae|c`, `cd|e` and `ab|e` 1,000 times each, and then `ac|e` once. `build_by_agreement` gives `((a, c, d, b), e)`, which keeps the lone answer and drops all 1,000 of `ae|c`. Trimming at 50 leaves that tree as it is. `(((a, b), e), (c, d))` drops just the lone answer, and `build_dropping_conflicts` finds it. No move of one item helps, so rule 9 holds, and README.md says that the tree needn't be the best. But this takes only five items. A lone dissenter beat ten people in about 1% of my random studies of five or six items.
2. **May one tiny conflict cost agreement minutes?** Add 100,000 unplaced items as a flat tree, as README.md suggests, and `ab|c` and `ac|b` about three of them. `build_by_agreement` takes 328 s, though the flat tree makes no statement. It takes 0.25 s without the second answer, and `build_dropping_conflicts` takes 0.13 s with it. Likewise, an undisputed tree of 20,000 items takes 30 s, against 0.09 s, beside a conflict about three items that it doesn't have. README.md says that a round takes time in proportion to the square of a tree's size. You accepted its costs before agreement was added.
3. **May a hundred small corrections take this long?** Take a tree of 6,000 items, and 100 answers with trust 1 that each cost it just one statement. `build_dropping_conflicts` takes 48 s. `build_by_agreement` takes 35 s for ten of them, and I stopped it after 100 s on all of them.
