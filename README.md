# closeness
A Stet package that builds one hierarchy from several people's partial trees, and from their answers to "which of these three is the odd one out?". The trees only need to share some items.

Add it to your project with `stet add DIR trees/closeness`, where DIR is this folder.

```stet
import trees/closeness { Opinion, Tree }

fn main() {
  var opinions: List<Opinion> = [
    Opinion.tree(Tree.parse("((cat, dog), trout)"), author: "Ann", trust: 2),
    Opinion.tree(Tree.parse("((trout, shark), dog)"), author: "Bo"),
    Opinion.answer("cat", "lion", odd: "dog", author: "Cy"),
  ]
  Console.print("{closeness.build(opinions)}")
  // (((cat, lion), dog), (trout, shark))

  opinions.push(Opinion.answer("cat", "trout", odd: "dog", author: "Di"))
  _ = closeness.build(opinions) catch tangle { Console.print("{tangle}") }
  // no tree can divide cat, trout, dog:
  // - Di: cat and trout are closer to each other than to dog
  // - Ann: cat and dog are closer to each other than to trout

  compromise = closeness.build_dropping_conflicts(opinions)
  for citation in compromise.dropped.list() { Console.print("dropped {citation}") }
  // dropped Di: cat and trout are closer to each other than to dog
}
```

demo/main.stet also walks the tree that it gets.

## Calls
A *statement* says that two items are closer to each other than to a third. A tree *satisfies* it if some group has the two without the third. An answer makes one statement, and a partial tree makes all those that it satisfies.

| Call | What it does |
|-|-|
| `build(opinions)` | Returns a tree that satisfies every statement, or fails with a `Tangle`. That has the stuck `items`, and `citations` that each give a `statement`, its `author` and the index of its `opinion`. |
| `build_dropping_conflicts(opinions)` | Returns a `tree`, and what was `dropped` to get it. A higher trust wins, and then the earlier opinion. |
| `dropped.count()`, `.get(i)`, `.list()`, `.count_by_opinion` | Read the dropped statements. Large trees can lose millions, so count them before you list them. |
| `Opinion.tree(tree)`, `Opinion.answer(a, b, odd: c)` | Make an opinion, with an optional `author` and `trust` (0 by default). To include items that nobody has placed, add a flat tree such as `(x, y, z)`. |
| `Tree.parse(text)`, `"{tree}"` | Read and write a tree. Put a name in single quotes if it has any of `( ) , ; : [ ] '` or a line break, with `''` for a quote. |
| `Tree.leaf(item)`, `Tree.group(trees)` | Make a tree in code. |
| `tree.items`, `.has(item)`, `.root()` | Read a tree. The root is a `Branch`, which has `items()` and `children()`. |
| `tree.satisfies(Statement(a, b, odd))`, `.honors(partial)`, `.statements()` | Ask what a tree says. |

## What's proved
The search isn't proved. Instead its answer is **checked on every call,** so a bug in it would cause a panic. It's proved that whatever passes those checks keeps these rules:
- The tree from `build` satisfies every statement of every opinion.
- The tree from either call has each item that was mentioned exactly once, and no others.
- `build` only fails when no tree could satisfy all the statements. The ones that it cites were made by the opinions that it names, and are enough to rule out every tree.
- When conflicts are dropped, an opinion whose `count_by_opinion` is 0 has all of its statements satisfied.

It's also proved that no two groups of a tree partly overlap, and that `satisfies` is right.

## What's only tested
These are tested against a search of all trees of six items. The first two are also tested on larger collections, with `build` as the judge.
- A statement is only dropped if it conflicts with kept statements that are at least as trusted.
- The dropped statements are exactly those that the tree doesn't satisfy.
- The search finishes and passes its checks, and `build` makes no group that it could leave out.
- `statements` lists them all, `honors` accepts just what it should, and walking a tree gives its groups.

Making, reading and writing trees are tested by examples and round trips.

## Speed
`build` takes time in proportion to the size of the opinions times the depth of the result. Dropping repeats that search for some conflicts, so it's slow when over a thousand items are widely disputed. These times are from bench/main.stet, on one core.

| Opinions | Items | `build` | Dropping conflicts |
|-|-:|-:|-:|
| Three copies of one tree | 1,000,000 | 2.3 s | 2.4 s |
| One tree, as deep as it can be | 10,000 | 0.4 s | 0.4 s |
| A tree, and an answer that contradicts it | 10,000 | 1 ms | 2.2 s |
| Two unrelated trees | 1,000 | 1 ms | 5 s |
| 250,000 answers, five of them random | 5,000 | 25 ms | 0.1 s |
| 50,000 answers, a fifth of them random | 1,000 | 4 ms | 2.6 s |
| 150,000 answers, a fifth of them random | 3,000 | 16 ms | 50 s |
| 20 people's piles, with 5% misplaced | 300 | 1 ms | 2.2 s |
| 20 people's piles, with 5% misplaced | 1,000 | not timed | over 90 s |
