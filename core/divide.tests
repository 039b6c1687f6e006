import ./problem { Problem }
import ./opinion { Opinion }
import ./tree { Tree }

test "a group's links connect its items, apart from items of its parent" {
  text = each("((a, b, c), d)", "((((a, b), c), (d, (e, f), g)), h, (i, j))")
  problem = Problem.of([Opinion.tree(Tree.parse(text)), Opinion.answer("c", "x", odd: "d")])
  division = divide(Group.of(problem.names.size, problem.constraints), with_links: true)
  for at, parent in division.shape.nodes {
    for child in division.shape.children(at).map(node => division.shape.nodes[node]) {
      members = division.items[child.start..child.end]
      var sets = UnionFind.new()
      for link in division.links[child.start + 1..child.end] {
        tie = link else panic("only the root's children have no links")
        expect members.has(tie.first) and members.has(tie.second)
        expect division.items[parent.start..parent.end].has(tie.odd)
        expect sets.union(tie.first, tie.second)
      }
    }
  }
}
