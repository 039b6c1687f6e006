// Three people have each organized a few animals. Then a fourth disagrees with them.

import closeness { Branch, Opinion, Tree }

fn print_outline(branch: Branch, indent: Str) {
  Console.print("{indent}{branch.items().join(" ")}")

  // allow(may-not-terminate): a child has fewer items than its parent, and this tree is small.
  for child in branch.children() { print_outline(child, "{indent}  ") }
}

fn main() {
  var opinions: List<Opinion> = [
    Opinion.tree(Tree.parse("(((cat, dog), whale), trout)"), author: "Ann", trust: 2),
    Opinion.tree(Tree.parse("((trout, shark), dog)"), author: "Bo", trust: 1),
    Opinion.answer("cat", "lion", odd: "dog", author: "Cy"),
  ]
  Console.print("{closeness.build(opinions)}")

  opinions.push(Opinion.answer("whale", "shark", odd: "cat", author: "Di"))
  _ = closeness.build(opinions) catch tangle { Console.print("{tangle}") }

  compromise = closeness.build_dropping_conflicts(opinions)
  for citation in compromise.dropped.list() { Console.print("dropped {citation}") }
  if compromise.tree.root() is some(root) { print_outline(root, "") }
}
