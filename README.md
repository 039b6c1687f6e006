# closeness
A Stet package that builds one hierarchy from several people's partial trees, and from their answers to "which of these three is the odd one out?". The trees only need to share some items.

Add it to your project with `stet add DIR trees/closeness`, where DIR is this folder.

```stet
import trees/closeness { Opinion, Tree }

fn main() {
  var opinions: List<Opinion> = [
    Opinion.tree(Tree.parse("((cat, dog), trout)"), author: "Ann", trust: 2),
    Opinion.tree(Tree.parse("((trout, shark), dog)"), author: "Bo"),
    Opinion.answer("cat", "lion", odd: "dog", author: "Cy"),
  ]
  Console.print("{closeness.build(opinions)}")
  // (((cat, lion), dog), (trout, shark))

  opinions.push(Opinion.answer("cat", "trout", odd: "dog", author: "Di"))
  _ = closeness.build(opinions) catch tangle { Console.print("{tangle}") }
  // no tree can divide cat, trout, dog:
  // - Di: cat and trout are closer to each other than to dog
  // - Ann: cat and dog are closer to each other than to trout

  compromise = closeness.build_dropping_conflicts(opinions)
  for citation in compromise.dropped.list() { Console.print("dropped {citation}") }
  // dropped Di: cat and trout are closer to each other than to dog
}
```

demo/main.stet also walks the tree that it gets.

## Calls
A *statement* says that two items are closer to each other than to a third. A tree *satisfies* it if some group has the two without the third. An answer makes one statement, and a partial tree makes all those that it satisfies.

| Call | What it does |
|-|-|
| `build(opinions)` | Returns a tree that satisfies every statement, or fails with a `Tangle`. That has the stuck `items`, and `citations` that each give a `statement`, its `author` and the index of its `opinion`. |
| `build_dropping_conflicts(opinions)` | Returns a `tree`, and what was `dropped` to get it. A higher trust wins, and then the earlier opinion. |
| `dropped.count()`, `.get(i)`, `.list()`, `.count_by_opinion` | Read the dropped statements. Large trees can lose millions, so count them before you list them. |
| `Opinion.tree(tree)`, `Opinion.answer(a, b, odd: c)` | Make an opinion, with an optional `author` and `trust` (0 by default). To include items that nobody has placed, add a flat tree such as `(x, y, z)`. |
| `Tree.parse(text)`, `"{tree}"` | Read and write a tree. Put a name in single quotes if it has any of `( ) , ; : [ ] '` or a line break, has a space at either end or is empty, with `''` for a quote. |
| `Tree.leaf(item)`, `Tree.group(trees)` | Make a tree in code. |
| `tree.items`, `.has(item)`, `.root()` | Read a tree. The root is a `Branch`, which has `items()` and `children()`. |
| `tree.satisfies(Statement(a, b, odd))`, `.honors(partial)`, `.statements()` | Ask what a tree says. |

## What's proved
The search isn't proved. Instead its answer is **checked on every call,** along with its reason for each statement that it drops, so a bug in it would cause a panic. It's proved that whatever passes those checks keeps these rules:
- The tree from `build` satisfies every statement of every opinion.
- The tree from either call has each item that was mentioned exactly once, and no others.
- `build` only fails when no tree could satisfy all the statements. The ones that it cites were made by the opinions that it names, and are enough to rule out every tree. The stuck items are just those of the cited statements, each listed once.
- A statement is only given up if no tree satisfies it together with what's kept of its own opinion, of more trusted ones, and of equally trusted earlier ones. So an opinion loses nothing if one tree satisfies all the opinions that are at least as trusted as it is.
- The dropped list has each statement that the tree breaks, once for each opinion that made it and with that opinion's author, and nothing else. It goes from the most trusted opinion down, with the earlier first among equals. `count`, `get` and `count_by_opinion` agree with the list, and every opinion has a count.

These are proved of every tree, so those rules are about the tree that you see:
- No two groups partly overlap, and `satisfies` is right. `statements` has just those that the tree satisfies.
- `honors` is true just when the tree has all of the other's items and satisfies all of its statements.
- `Tree.leaf` has just its item. `Tree.group` has its members' items in order, and fails just when one is repeated.
- The root has every item. A group has at least two children, which divide its items among them in order.
- A tree satisfies a statement just when it has the odd one, and a walk from `root` by `children` finds a group that has the pair without it.
- A tree's text shows the groups that a walk finds, each as a list of its children in parentheses.

## What's only tested
The proofs are about calls that return, so it's only tested that the search finishes and passes its checks, and that reading its result doesn't panic. Those tests also judge the results again:
- On six items, against a search of all trees. That also tests that `build` makes no group that it could leave out.
- With mixed trusts, against a plain model, on card sorts of 60 to 300 items, overlapping trees of 50 to 200, and 500 answers. The whole dropped list is compared, and the trust rule is tried on up to five of each opinion's losses.

When a partial tree could lose either of two statements, the claims permit both. It's only tested that less trusted opinions have no say in that choice. The order of a result's branches is only tested too.

Examples and generated trees test that:
- `Tree.parse`, `Tree.leaf` and `Tree.group` make the groups that you meant, and any name reads back as it was written.
- `statements` lists none twice.

## Speed
`build` takes time in proportion to the size of the opinions times the depth of the result. Dropping repeats that search for some conflicts, and can cost far more:
- It's slow when over a thousand items are widely disputed.
- Every partial tree that has a conflict takes several searches, so twice as many such trees take about four times as long, however few the items are.
- Each disputed item of a tree is weighed against every two others. That takes time, and often memory, in proportion to the square of the tree's size. One answer against a tree of 10,000 items can take 2 GB, and over 500 MB even if it costs the tree just one statement.

These times are from bench/main.stet, on one core of a machine whose speed varies by half, and include the checks.

| Opinions | Items | `build` | Dropping conflicts |
|-|-:|-:|-:|
| Three copies of one tree | 1,000,000 | 3 s | 3 s |
| One tree, as deep as it can be | 10,000 | 1 s | 1 s |
| A tree, and an answer that contradicts it | 10,000 | 2 ms | 3.2 s |
| The deepest tree, and an answer that contradicts it | 10,000 | 0.1 s | 11 s |
| Two unrelated trees | 1,000 | 1 ms | 4.6 s |
| 250,000 answers, five of them random | 5,000 | 40 ms | 0.2 s |
| 50,000 answers, a fifth of them random | 1,000 | 10 ms | 4.5 s |
| 150,000 answers, a fifth of them random | 3,000 | 16 ms | 96 s |
| 20 people's piles, with 5% misplaced | 300 | 1 ms | 1.7 s |
| 20 people's piles, with 5% misplaced | 1,000 | 1 ms | 139 s |
| 2,000 people's piles of ten items in all, with 10% misplaced | 50 | 3 ms | 9.4 s |

Some other deep trees take about five times as long to correct. test/speed.stet limits that for seven forms of tree.
