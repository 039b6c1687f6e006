// Checks that correcting a tree takes about quadratic time, whatever its shape and wherever the
// answer falls. The yardstick is `build` on a chain of as many items, which is quadratic.

import closeness { Opinion, Statement, Tree, build, build_dropping_conflicts }
import ./helpers/samples { chain, numbered }
import ./helpers/timer { timed }

const item_count = 2000

// A limit is in yardsticks, and is several times what's needed. Two of the forms take some
// fifty searches to correct, where the other chains take ten.
table Form       | limit: Int {
  balanced       | 40
  bushy          | 40
  piles          | 40
  left_chain     | 40
  chain_of_piles | 40
  right_chain    | 250
  wide_chain     | 250
}

// Returns where a group of this many items is cut into its children.
fn Form.cuts(self, size: Int) -> List<Int> {
  match self {
    :balanced => [size / 2]
    :bushy => [size / 3, size * 2 / 3]
    :piles => if size == item_count { [size / 2] } else { List.filled_by(size, at => at) }
    :left_chain => [size - 1]
    :right_chain => [1]
    :wide_chain => [1, size - 1]
    :chain_of_piles => if size > 3 { [size - 3] } else { [1, 2] }
  }
}

fn Form.text(self, from: Int, size: Int) -> Text {
  if size == 1 { return "{from}" }
  var children = List<Text>(), start = 0
  for end in @cuts(size) + [size] {
    // allow(may-not-terminate): each child is smaller than its group.
    if end > start { children.push(@text(from + start, end - start)) }
    start = end
  }

  "({children.join(", ")})"
}

// Returns an answer that contradicts what the tree says of three items, if it says anything.
fn correction(tree: Tree, items: [Int; 3]) -> Opinion? {
  for turn in 0..3 {
    names = List.filled_by(3, at => "{items[(turn + at) % 3]}")
    if tree.satisfies(Statement(names[0], names[1], names[2])) {
      return Opinion.answer(names[0], names[2], odd: names[1], trust: 1)
    }
  }

  none
}

fn main() {
  deepest = chain(numbered(item_count))
  (_, ten_builds) = timed(() => for _ in 0..10 { _ = build([Opinion.tree(copy deepest)]) })
  yardstick = ten_builds.micros() / 10

  (middle, last) = (item_count / 2, item_count - 1)
  places = [
    [0, 1, 4],
    [middle - 3, middle, middle + 1],
    [last - 4, last - 1, last],
    [0, middle, last],
  ]
  for form in Form.all {
    tree = Tree.parse(form.text(0, item_count))
    for items in places {
      answer = correction(tree, items) else continue
      (_, time) = timed(() => build_dropping_conflicts([Opinion.tree(copy tree), answer]))
      times_slower = time.micros() / yardstick
      if times_slower > form.limit {
        panic("correcting {items} in {form.name} took {times_slower} times the yardstick")
      }
    }
  }
}
