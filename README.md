# closeness
This Stet package builds one hierarchy from what several people say about the same collection. Each person may have organized some of the items into a tree, as in a card sort, or answered "which of these three is the odd one out?". The trees only need to share some items. You get a tree that honors them all, or you find out where they conflict.

Add it to your project with `stet add DIR trees/closeness`, where DIR is this folder. Each example below is a whole program, and its comments show what it prints.

## Opinions and statements
An **opinion** is one partial tree or one answer. It may have an author, and a number for its **trust**, which is 0 unless you give one.

A **statement** says that two items are closer to each other than to a third, which is the odd one. A tree **satisfies** it if some group has the two without the third, and otherwise **breaks** it. An answer makes one statement, and a partial tree makes all those that it satisfies. So `((cat, dog), eel, cod)` makes two: cat and dog are closer to each other than to eel, and than to cod. A **flat tree** such as `(x, y, z)` makes none, so you can use one to include items that nobody has placed.

## Which way to build
| If | Call | When opinions conflict |
|-|-|-|
| The opinions should all agree, and you want to know if they don't. | `build` | It fails, and cites the statements of one conflict. |
| You can rank the opinions, as with an expert's corrections to a draft. | `build_dropping_conflicts` | It drops statements. A higher trust wins, and then the earlier opinion, however many others disagree. |
| Many people are equally trusted, and everyone slips. | `build_by_agreement` | It drops statements. A higher trust wins, and then numbers decide. |

Without conflicts, all three give the same tree. In neither way of dropping can any number of less trusted opinions outweigh a more trusted one.

## A first tree
```stet
import trees/closeness { Opinion, Tree }

fn main() {
  var opinions: List<Opinion> = [
    Opinion.tree(Tree.parse("((cat, dog), trout)"), author: "Ann", trust: 2),
    Opinion.tree(Tree.parse("((trout, shark), dog)"), author: "Bo"),
    Opinion.answer("cat", "lion", odd: "dog", author: "Cy"),
  ]
  Console.print("{closeness.build(opinions)}")
  // (((cat, lion), dog), (trout, shark))

  opinions.push(Opinion.answer("cat", "trout", odd: "dog", author: "Di"))
  _ = closeness.build(opinions) catch tangle { Console.print("{tangle}") }
  // no tree can divide cat, trout, dog:
  // - Di: cat and trout are closer to each other than to dog
  // - Ann: cat and dog are closer to each other than to trout

  compromise = closeness.build_dropping_conflicts(opinions)
  for citation in compromise.dropped.list() { Console.print("dropped {citation}") }
  // dropped Di: cat and trout are closer to each other than to dog
}
```

demo/main.stet also walks the tree that it gets.

## A study, from start to end
Build by agreement, then see how much support each group and item has, and trim away the groups that have too little.

Support is counted on a group's own statements. Those have their pair in two different children of the group, and their odd one outside it but inside its parent. An opinion casts one **vote** on each of them whose three items it mentions, even if it's a flat tree. A group's **backing** is the number of those votes where the opinion makes that statement too.

```stet
import trees/closeness { Opinion, Tree }

fn main() {
  sorts = [
    ("Ann", "((cat, dog), (whale, cod, eel))"),
    ("Bo", "((cat, dog, whale), (cod, eel))"),
    ("Cy", "((cat, dog, whale), (cod, eel))"),
  ]
  opinions = sorts.map(((author, piles)) => Opinion.tree(Tree.parse(piles), author))

  agreed = closeness.build_by_agreement(opinions)
  Console.print("{agreed.tree} drops {agreed.dropped.count_by_opinion}")
  // (((cat, dog), whale), (cod, eel)) drops [4, 0, 0]

  support = closeness.support(agreed.tree, opinions)
  for group in support.groups {
    Console.print("{group.items.join(" ")}: {group.backing} of {group.votes} votes")
  }
  // cat dog whale: 8 of 12 votes
  // cat dog: 1 of 3 votes
  // cod eel: 8 of 9 votes

  for entry in support.items {
    Console.print("{entry.item}: {entry.broken} of {entry.statements} broken")
  }
  // cat: 2 of 16 broken
  // dog: 2 of 16 broken
  // whale: 4 of 15 broken
  // cod: 2 of 17 broken
  // eel: 2 of 17 broken

  Console.print("{closeness.trim(agreed.tree, opinions, 50)}")
  // ((cat, dog, whale), (cod, eel))
}
```

Ann is outvoted about the whale, though she came first. Nobody contradicts her group of cat and dog, so the tree has it. But only she backs it, so trimming at 50% removes it.

## Leaving items out
Support showed that people disagree most about the whale. To build again without it, pass `leave_out` to any of the three ways to build.

```stet
import trees/closeness { Opinion, Tree }

fn main() {
  sorts = [
    ("Ann", "((cat, dog), (whale, cod, eel))"),
    ("Bo", "((cat, dog, whale), (cod, eel))"),
    ("Cy", "((cat, dog, whale), (cod, eel))"),
  ]
  opinions = sorts.map(((author, piles)) => Opinion.tree(Tree.parse(piles), author))

  clear = closeness.build_by_agreement(opinions, leave_out: ["whale"])
  Console.print("{clear.tree} drops {clear.dropped.count_by_opinion}")
  // ((cat, dog), (cod, eel)) drops [0, 0, 0]
}
```

- A partial tree is read without those items. A group that's left with one member is just that member, and one that's left with none goes.
- An answer that names one is skipped. It makes no statement, and has no say in the order of the branches. Its other items are still in the tree: any that only skipped answers name come last under the root, in byte order.
- A statement that names one is neither listed nor counted as dropped. Opinions keep their numbers and authors, and each still has a count.
- Names match byte for byte. The list's order doesn't matter, and nor does a name that's repeated or that nobody mentions. Leaving out every item gives the empty tree.

`support` and `trim` need no list, since they ignore items that the tree lacks.

## Limits and costs
A study of a few hundred items usually takes seconds. `build` can take a million items. Both ways of dropping can take minutes, or gigabytes, once a thousand items are widely disputed, or when the disputes are about a very large or deep tree. [Speed in detail](#speed-in-detail) has the numbers.

**Agreement's tree needn't be the best of all trees.** Within a trust, a statement counts once for each opinion that makes it. No move of one item, into a group or beside a branch, would keep more statements of the lowest trust without costing a more trusted opinion one. A quite different tree might keep more. The order of the opinions has no say in the groups or in what's lost, and ties go by the items' names.

**A crowd that agrees can't lose much.** Among the opinions of one trust, take those that are given at least n times, for any n. If they can all hold together with what more trusted opinions keep, that trust loses no more statements than its remaining opinions make in all, counting each copy. Opinions that make the same statements are copies, whoever gave them. Beyond this, a majority can still lose, as when its opinions are all slightly different.

**A failure cites one conflict.** It needs every statement that it cites, but there may be other conflicts, and smaller ones.

## Calls
| Call | What it does |
|-|-|
| `build(opinions, leave_out = [])` | It returns a tree that satisfies every statement, or fails with a `Tangle`. That has the stuck `items`, and `citations` that each give a `statement`, its `author` and the index of its `opinion`. |
| `build_dropping_conflicts(opinions, leave_out = [])`, `build_by_agreement(opinions, leave_out = [])` | Each returns a `tree`, and what was `dropped` to get it. |
| `dropped.count()`, `.get(i)`, `.list()`, `.count_by_opinion` | These read the dropped statements. Large trees can lose millions, so count them before you list them. |
| `support(tree, opinions)` | It returns `groups`, each with its `items`, `backing` and `votes`, with parents first and without the root. It also returns `items`, each with how many `statements` name that `item`, and how many of them are `broken`. It ignores trust, and statements about items that the tree lacks. The names are borrowed from the tree. |
| `trim(tree, opinions, percent)` | It returns the tree with only its root, and the groups whose backing is more than that share of their votes. Each is judged once, on the tree as given. It fails with `InvalidPercentage` outside 0 to 100. |
| `Opinion.tree(tree)`, `Opinion.answer(a, b, odd: c)` | These make an opinion, with an optional `author` and `trust`. |
| `Tree.parse(text)`, `"{tree}"` | These read and write a tree as text. |
| `Tree.leaf(item)`, `Tree.group(trees)` | These make a tree in code. |
| `tree.items`, `.has(item)`, `.root()` | These read a tree. The root is a `Branch`, which has `items()` and `children()`. |
| `tree.satisfies(Statement(a, b, odd))`, `.honors(partial)`, `.statements()` | These ask what a tree says. |

In a tree's text, put a name in single quotes if it has any of `( ) , ; : [ ] '` or a line break, begins with a double quote, has a space or a no-break space at either end, or is empty. Write `''` for a quote within it.

Take care with pasted text. `Tree.parse` ignores a no-break space (U+00A0) wherever it ignores a space, and refuses a bare name that begins with a double quote. Any other name is read just as it stands, so `12" ruler` keeps its quote, and a no-break space within a name stays there. Curly quotes, other wide spaces and invisible characters are part of a name too, and make it a different item.

## What's proved
In short, every call checks that its result has the right items, that it only fails or drops a statement when it must, and that it reports all that it drops. Those checks are proved to be enough. It's only tested that a call returns, that numbers decide in agreement, and that support is counted correctly.

The search for a tree isn't proved. Instead its answer is **checked on every call,** along with its reason for each statement that it drops. So is each group that's left after trimming, or after taking items out of a partial tree. A failed check is a panic. It's proved that whatever passes those checks keeps these rules:
- The tree from `build` satisfies every statement of every opinion.
- The tree from each of the three ways to build has each item that was mentioned exactly once, and no others.
- `build` only fails when no tree could satisfy all the statements.
- A failure cites statements that the named opinions really made, and together they rule out every tree. Its stuck items are just the items of those statements, each listed once. That each of them is needed is only tested.
- A statement is only dropped if no tree could satisfy it together with the kept statements that are at least as trusted. In `build_dropping_conflicts`, an equally trusted later opinion doesn't count against it.
- An opinion loses nothing if one tree could satisfy all the opinions that are at least as trusted as it is.
- The dropped list has each statement that the tree breaks, once for each opinion that made it and with that opinion's author, and nothing else. It goes from the most trusted opinion down, with the earlier first among equals. `count`, `get` and `count_by_opinion` agree with the list, and every opinion has a count.
- Reordering the opinions never changes which statements agreement's tree satisfies. Those decide its groups, and what each opinion loses.
- `trim` refuses just the percentages outside 0 to 100, and keeps every item, in order. It makes no new group, and keeps just the root and the groups whose backing is over that share of their votes. Counting the backing and the votes is only tested.

When items are left out, those rules are proved of the other items and of the statements about them alone, with the opinions numbered as you passed them. So a left-out item is never in a tree, a failure or the dropped list. A statement about one never causes a failure, and is never the reason that another can't be kept.

These are proved of every tree, so those rules are about the tree that you see:
- No two groups partly overlap, and `satisfies` is right. `statements` has just those that the tree satisfies.
- `honors` is true just when the tree has all of the other's items and satisfies all of its statements.
- `Tree.leaf` has just its item. `Tree.group` has its members' items in order, and fails just when one is repeated.
- The root has every item. A group has at least two children, which divide its items among them in order.
- A tree satisfies a statement just when it has the odd one, and a walk from `root` by `children` finds a group that has the pair without it.
- A tree's text shows the groups that a walk finds, each as a list of its children in parentheses.

## What's only tested
The proofs are about calls that return, so it's only tested that the search finishes and passes its checks, and that reading its result doesn't panic. Those tests also judge the results of `build` and `build_dropping_conflicts` again:
- On six items, they're compared with a search of all trees. That also tests that `build` makes no group that it could leave out.
- With mixed trusts, they're compared with a plain model, on card sorts of 60 to 300 items, overlapping trees of 50 to 200, and 500 answers. The whole dropped list is compared, and the trust rule is tried on up to five of each opinion's losses.

It's only tested that a failure cites no bystander. Each cited statement is taken out in turn, on up to 42 items, and some tree has to satisfy the others.

When a partial tree could lose either of two statements, the claims permit both. It's only tested that less trusted opinions have no say in that choice. The order of a result's branches is only tested too. So that such choices don't drift, tests/kept_results.tests pins the exact results of 500 mixed studies.

Of agreement, these are only tested:
- Numbers decide among equally trusted opinions, in that no move of one item helps. Every move is tried on up to ten items. The proofs say nothing about majorities.
- The rule about a crowd that agrees. It's tried for every trust and every n, on up to ten items.
- Less trusted opinions have no say in what one loses, and nor do authors or the order of a partial tree's branches.
- The tree is the one that `build` gives for the kept statements.
- It finds the truth in noisy studies (test/noisy_studies.stet). From 50 people's piles of 100 items, with 15% placed at random, trimming at 50 gave the ten true piles in each of 150 trials. From 20,000 answers about 200 items, a tenth of them random, the tree had over 98% of the hidden one's statements in each of 500.

Leaving items out is compared with striking them from every opinion by hand, on up to 60 items. The trees, failures and dropped lists have to be the same, but for the opinions' numbers and the items that only skipped answers name. So it's tested, and not proved, that a skipped answer has no say in the order of the branches, or in the choice between two statements that could be lost.

`support` and `trim` are compared with a model that lists every statement, on up to 16 items.

Examples and generated trees test that:
- `Tree.parse`, `Tree.leaf` and `Tree.group` make the groups that you meant, and any name reads back as it was written.
- A name is quoted just when it has to be, and the spaces and no-break spaces around it never change it.
- `statements` lists none twice.

## Speed in detail
The times in both tables are from bench/main.stet, on one core of a machine whose speed varies by half, and include the checks. To repeat one, run `stet build bench/main.stet -o tmp/bench` and then, say, `tmp/bench noisy 1000`. Add `agreement` as the last argument for the second table.

**The times for answers are for a shallow hidden tree,** which is the tree that the true answers come from. A deep one is far slower. Agreement on 50,000 answers about 1,000 items took 40 s when that tree was deep, against 3 s. With the deepest possible tree (`noisy_deep`) it takes about 80 s, and `build_dropping_conflicts` takes 11 s.

### Building, and dropping conflicts
`build` takes time in proportion to the size of the opinions times the depth of the result. `build_dropping_conflicts` repeats that search for some conflicts, and can cost far more:
- It's slow when over a thousand items are widely disputed.
- Every partial tree of more than three items that has a conflict takes several searches, so twice as many such trees take about four times as long, however few the items are.
- Each disputed item of a tree is weighed against every two others. That takes time, and often memory, in proportion to the square of the tree's size. One answer against a tree of 10,000 items can take 2 GB, and over 500 MB even if it costs the tree just one statement.

| Opinions | Items | `build` | Dropping conflicts |
|-|-:|-:|-:|
| Three copies of one tree | 1,000,000 | 3 s | 3 s |
| One tree, as deep as it can be | 10,000 | 1 s | 1 s |
| A tree, and an answer that contradicts it | 10,000 | 2 ms | 3.2 s |
| The deepest tree, and an answer that contradicts it | 10,000 | 0.1 s | 11 s |
| Two unrelated trees | 1,000 | 1 ms | 4.6 s |
| 250,000 answers, five of them random | 5,000 | 40 ms | 0.2 s |
| 50,000 answers, a fifth of them random | 1,000 | 10 ms | 4.5 s |
| 150,000 answers, a fifth of them random | 3,000 | 16 ms | 96 s |
| 20 people's piles, with 5% misplaced | 300 | 1 ms | 1.7 s |
| 20 people's piles, with 5% misplaced | 1,000 | 1 ms | 139 s |
| 2,000 people's piles of ten items in all, with 10% misplaced | 50 | 3 ms | 9.4 s |

Some other deep trees take about five times as long to correct. test/correction_speed.stet limits that for seven forms of tree, and test/long_conflict_speed.stet limits the time for a conflict that needs 200,000 answers.

A tree of three items costs up to about three times what its answer does. The exception is when thousands of them bring in new items in between disputed ones, and a larger tree ranks below them: 20,000 can then take over ten seconds. test/small_tree_speed.stet limits the usual cases.

### Agreement, support and trimming
Agreement weighs moves in rounds, typically five to twenty. For a partial tree, a round takes time in proportion to the square of its size times the depth of the result, so a disputed tree that's very deep takes cubic time. Without conflicts there are no rounds, and three copies of a tree of 1,000,000 items take 9 s. Support and trimming take time in proportion to the square of each opinion's size, unless it's a flat tree.

| Opinions | Items | Agreement | Support | Trimming |
|-|-:|-:|-:|-:|
| 50 people's piles, with 15% misplaced | 100 | 0.8 s | 8 ms | 8 ms |
| 20 people's piles, with 5% misplaced | 300 | 4.5 s | 25 ms | 26 ms |
| 20 people's piles, with 5% misplaced | 1,000 | 93 s | 0.2 s | 0.2 s |
| 2,000 people's piles of ten items in all, with 10% misplaced | 50 | 0.3 s | 8 ms | 8 ms |
| 20,000 answers, a tenth of them random | 200 | 0.3 s | 7 ms | 6 ms |
| 50,000 answers, a fifth of them random | 1,000 | 2.2 s | 20 ms | 20 ms |
| 150,000 answers, a fifth of them random | 3,000 | 23 s | 48 ms | 48 ms |
| 250,000 answers, five of them random | 5,000 | 21 s | 0.2 s | 0.2 s |
| Three copies of one tree | 10,000 | 50 ms | 4 s | 4 s |
| Two unrelated trees | 1,000 | 13 s | 20 ms | 27 ms |
| A tree, and an answer that contradicts it | 10,000 | 55 s | 1.3 s | 1.4 s |
| The deepest tree, and an answer that contradicts it | 3,000 | 51 s | 0.1 s | 0.1 s |

The two unrelated trees, and the contradicted tree of 10,000, each take nearly 2 GB. Each trust has its own rounds, so those 2,000 people take 18 s if no two are equally trusted.

### Unplaced and left-out items
A flat tree of 100,000 unplaced items adds under a second to agreement, support and trimming, and test/flat_tree_speed.stet limits that. In `build_dropping_conflicts` it slows each search that comes after it, so it adds 7 s to 20,000 noisy answers about 200 items. Give it the lowest trust to avoid that.

Leaving items out makes a smaller copy of each opinion first. That adds about 0.2 s for 250,000 answers. With no list, nothing is copied for it.
