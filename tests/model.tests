// A slow model, which settles every question by trying all trees of six items. The items are named
// "0" to "5", and a tree is a list of groups, each of which has a bit for each of its items.

import closeness { Opinion, Statement, Tree }
import random

const item_count = 6

pub type Groups = List<Int>

// A statement, as the bits of its pair and of its odd one.
pub data Fact { pair: Int, odd: Int }

pub fn Fact.holds_in(self, groups: [Int]) -> Bool {
  groups.any(group => group & (@pair | @odd) == @pair)
}

// If any tree satisfies some statements, then a binary one does, since more groups never hurt.
const binary_trees: List<Groups> = list_binary_trees()

// Each new item can become the sibling of any group or item of a smaller tree.
fn list_binary_trees() -> List<Groups> {
  var trees: List<Groups> = [[1]]
  for item in 1..item_count {
    bit = 1 << item
    trees = trees.flat_map(tree => tree.map(sibling => {
      tree.map(group => if group & sibling == sibling { group | bit } else { group })
        + [sibling, bit]
    }))
  }

  trees
}

expect Set.of(binary_trees.map(tree => tree.sorted())).size == 3 * 5 * 7 * 9

pub fn trees_satisfying(facts: [Fact]) -> List<Groups> {
  binary_trees.filter(tree => facts.all(fact => fact.holds_in(tree)))
}

pub fn bits_of(names: [Text]) -> Int {
  var bits = 0
  for name in names { bits |= 1 << (name.to_int() else panic("names are numbers")) }
  bits
}

pub fn fact_of(statement: Statement) -> Fact {
  Fact { pair: bits_of([statement.first, statement.second]), odd: bits_of([statement.odd]) }
}

pub fn groups_of(tree: Tree) -> Groups {
  root = tree.root() else return []
  var groups = Groups(), waiting = root.children()
  while waiting.pop() is some(branch) {
    groups.push(bits_of(branch.items()))
    waiting.append(branch.children())
  }

  groups
}

// Some opinions, with the statements of each and all of their items, as the model sees them.
pub data World {
  opinions: List<Opinion> = [],
  facts: List<List<Fact>> = [],
  items: Set<Text> = Set(),
}

pub fn World.generate(seed: Int) -> World {
  var rng = random.new(u64(seed)), world = World {}
  for _ in 0..1 + rng.below(7) {
    var names = List.filled_by(item_count, item => "{item}")
    rng.shuffle(edit names)
    trust = rng.below(3) - 1
    if rng.below(2) == 0 {
      world.add_answer(names[..3], trust)
    } else {
      size = 2 + rng.below(item_count - 1)
      world.add_tree(names[..size], trust, edit rng)
    }
  }

  world
}

fn World.add_answer(edit self, names: [Text], trust: Int) {
  @opinions.push(Opinion.answer(names[0], names[1], names[2], trust: trust))
  @facts.push([Fact { pair: bits_of(names[..2]), odd: bits_of(names[2..]) }])
  @items.extend(names)
}

fn World.add_tree(edit self, names: [Text], trust: Int, edit rng: random.Rng) {
  var parts = names.map(name => (name, bits_of([name]))), groups = Groups()
  while parts.size > 1 {
    rng.shuffle(edit parts)
    members = parts.split_off(parts.size - min(2 + rng.below(5) / 2, parts.size))
    group = members.sum(member => member.1)
    groups.push(group)
    parts.push(("({members.map(member => member.0).join(",")})", group))
  }

  bits = names.map(name => bits_of([name]))
  var facts = List<Fact>()
  for at, first in bits {
    for second in bits[..at] {
      for odd in bits {
        if odd != first and odd != second { facts.push(Fact { pair: first | second, odd }) }
      }
    }
  }

  @opinions.push(Opinion.tree(Tree.parse(parts[0].0), trust: trust))
  @facts.push(facts.filter(fact => fact.holds_in(groups)))
  @items.extend(names)
}
