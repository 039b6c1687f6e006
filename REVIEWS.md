# Reviews

## 2027-01-08, at 2559836
`ab|c` is the answer that a and b are closer to each other than to c. Trust is 0 unless given.

### What I tried
- About 31,000 random studies of up to 24 items, against a model of my own. They had ties, repeated opinions, empty trees, the least and greatest trusts, and items left out. I checked the trees, their branch order, failures, dropped lists, `support` and `trim`. I also reordered the opinions, changed or removed the weaker ones, and tried every move of one item on up to 12 items. None of NOTES.md's twelve numbered rules broke, and nothing panicked.
- Studies made from a known tree with one dissenter, and what their failures cite.
- Writing and reading back names with each of the first 70,000 code points, some malformed texts, and README.md's examples. I found nothing wrong.
- Times for 300,000 tied answers, one to 50,000 levels of trust, opposite deep trees, small conflicts in large trees, and leaving out all but 50 of 300,000 items.

### Bug
**A failure blames bystanders, and can mix several conflicts.** NOTES.md says "A tangle is one conflict, even if there are several. It leaves out bystanders, but needn't be the smallest."

- Input: `build` of `ab|c`, `ac|b`, `ad|b`, in that order.
  - Right answer: the items a, b and c, citing opinions 0 and 1. Opinion 2 is a bystander. Nobody else mentions d, so its answer can be added to any tree, and has no part in any conflict.
  - What it did: it gave the items a, d, b and c, and cited opinion 2 first, then 0 and 1. The same three as partial trees do the same. With `ad|b` first, the failure is right.
- Input: `ab|c`, `ac|b`, and then 1,000 answers that each bring in a new item: x1 and a against b, x2 and x1 against b, and so on.
  - Right answer: the same three items and two citations.
  - What it did: it gave 1,003 items, and cited all 1,002 opinions.
- Input: `ab|c`, `ac|b`, `de|f`, `df|e`, `ad|b`, `bg|e`.
  - Right answer: one conflict, so opinions 0 and 1, or 2 and 3.
  - What it did: it cited all six, which is both conflicts and both bystanders.

Ordinary studies give huge failures too. I took 20,000 true answers about 1,000 items, and put before them one that directly contradicts the first. In 18 of 20 trials the failure cited 521 to 799 answers. Those always included the two that conflict by themselves.

### For the owner to decide
README.md names each of these gaps, so I don't count them as bugs.

1. **May one person beat a thousand in agreement?** Give `ae|c`, `cd|e` and `ab|e` 1,000 times each, and then `ac|e` once. `build_by_agreement` gives `((a, c, d, b), e)`, which keeps the lone answer and drops all 1,000 of `ae|c`. Trimming at 50 leaves that tree as it is. `(((a, b), e), (c, d))` drops just the lone answer, and `build_dropping_conflicts` finds it. No move of one item helps, so rule 9 holds, and README.md says that the tree needn't be the best. But this takes only five items. A lone dissenter beat ten people in about 1% of my random studies of five or six items.
2. **May one tiny conflict cost agreement minutes?** Add 100,000 unplaced items as a flat tree, as README.md suggests, and `ab|c` and `ac|b` about three of them. `build_by_agreement` takes 328 s, though the flat tree makes no statement. It takes 0.25 s without the second answer, and `build_dropping_conflicts` takes 0.13 s with it. Likewise, an undisputed tree of 20,000 items takes 30 s, against 0.09 s, beside a conflict about three items that it doesn't have. README.md says that a round takes time in proportion to the square of a tree's size. You accepted its costs before agreement was added.
3. **May a hundred small corrections take this long?** Take a tree of 6,000 items, and 100 answers with trust 1 that each cost it just one statement. `build_dropping_conflicts` takes 48 s. `build_by_agreement` takes 35 s for ten of them, and I stopped it after 100 s on all of them.

## 2027-01-08, a second review, at 229f75a
I looked where the review above didn't, and **found no new bug.** The code hasn't changed, so that review's bug is still open.

### What I tried
- Whether programs need no change for `leave_out`. On 6,000 random studies, the package before that ticket (f075dd4) gave the same trees, cited opinions, dropped counts, support and trimming as today's, in the same time. In another project, after `stet add`, a caller that passes the three builds as functions runs with both. A tangle's `items` can be passed as `leave_out`.
- 1,244 larger studies, of up to 80 items, with mixed trusts and items left out, against a model of my own. For both ways of dropping I checked the counts, the groups, the branch order, and that removing the least trusted opinions changes nobody else's losses. For agreement I also reordered the opinions, and tried every move of one item on up to 50 items.
- 40,000 small studies, with their branches shuffled, their opinions given twice, or a flat tree added.
- Agreement on known answers. Twenty copies of a tree beat one unrelated tree in all of 800 trials. With 2 to 20 piles and 5 to 200 people, trimming at 50 gave just the true piles in 999 of 1,000.
- `Tree.parse` against a parser of my own, on all 960,800 texts of up to seven characters from `( ) , ; ' a` and a space. Also a million nested parentheses, a byte order mark, and two trees in one text.
- The time that like studies take when one thing changes: sorted answers, answers as trees, few answers for each item, a deep hidden tree, or many more people.

### For the owner to decide
README.md or NOTES.md allows each of these, so I don't count them as bugs. Times are from a machine that ran four trials at once.

1. **May answers take thousands of times as long when they're written as trees?** Take 20,000 answers about 200 items, a tenth of them random. `build_dropping_conflicts` takes 0.08 s. With each `ab|c` passed as the tree `((a, b), c)`, I stopped it after 330 s. The first 4,000 take 0.05 s against 24 s, and give the same tree and counts. Agreement takes under a second on all 20,000, either way. README.md says that the cost of trees in conflict grows with the square of their number, and you accepted that.
2. **May unplaced items cost `support` and `trim` four minutes each?** Pass a flat tree of 100,000 items, as README.md suggests for unplaced items, and one answer about three of them. Nothing conflicts, and there's one statement in all. Agreement takes 0.4 s. On its tree, `support` takes 246 s and `trim` takes 221 s. README.md says that they take the square of each opinion's size.
3. **Should README.md's times for answers say that they're for a shallow tree?** Its table gives agreement 2.2 s for 50,000 answers about 1,000 items, a fifth of them random. If the hidden tree is as deep as it can be, that takes 126 s. README.md only warns of depth there for partial trees.
4. **May one correction take over 5 GB?** Take a tree of two equal piles, and `ab|c` with trust 1, where a and c are in one pile and b is in the other. `build_dropping_conflicts` takes 390 MB for 5,000 items, and 1.5 GB for 10,000. For 20,000 it passed 5 GB in four seconds, and I stopped it. A caller who only wants the tree or the counts pays that too.
5. **May unplaced items change who wins a tie?** Agreement on `(((a, e, b), d), c)` and `(c, (f, e, d), b)` gives `((((a, e), d, f), b), c)`, and the first tree loses two statements. Add the flat tree `(x, y, z)`, which makes no statement and shares no item. Now it gives `(((a, e, b), (d, f)), c, x, y, z)`, and the second loses two instead. That flat tree changed the losses in 78 of the 40,000 small studies.
6. **Should `Tree.parse` refuse double quotes, and ignore no-break spaces?** `("a, b", c)` is read without complaint as the three items `"a`, `b"` and `c`. A no-break space after a comma, as in pasted text, becomes part of the next name, which then matches nobody else's.
