// Compares support with a model that lists every statement.

import closeness { Branch, Opinion, Statement, Tree, support, trim }
import random
import /test/helpers/samples { random_tree }
import ./made_up { random_opinions, statements_of }

fn own_statements(group: Branch, parent: Branch) -> List<Statement> {
  var own = List<Statement>(), earlier = List<Text>()
  outsiders = parent.items().filter(item => not group.items().has(item))
  for child in group.children() {
    for first in earlier {
      for second in child.items() {
        own.extend(outsiders.map(odd => Statement(first, second, odd)))
      }
    }

    earlier.extend(child.items())
  }

  own
}

// Returns the backing votes, and all the votes.
fn votes_on(group: Branch, parent: Branch, opinions: [Opinion]) -> (Int, Int) {
  var backing = 0, votes = 0
  statements = own_statements(group, parent)
  for opinion in opinions {
    (made, items) = (Set.of(statements_of(opinion)), opinion.items())
    for own in statements {
      votes += Int(items.has(own.first) and items.has(own.second) and items.has(own.odd))
      backing += Int(made.has(own))
    }
  }

  (backing, votes)
}

fn groups_under(parent: Branch, opinions: [Opinion]) -> List<Text> {
  var lines = List<Text>()
  for group in parent.children().filter(child => child.items().size > 1) {
    lines.push("{group.items()} {votes_on(group, parent, opinions)}")

    // allow(may-not-terminate): a child has fewer items than its parent.
    lines.append(groups_under(group, opinions))
  }

  lines
}

// The tree may lack some of the opinions' items, and have some that they lack.
fn random_case(seed: u64) -> (Tree, List<Opinion>) {
  var rng = random.new(seed)
  item_count = 3 + rng.below(12)
  names = List.filled_by(item_count + rng.below(3), item => "{item}")
  tree = random_tree(names[rng.below(3)..], edit rng)
  var opinions = random_opinions(item_count, edit rng)
  opinions.grow_by(rng.below(3), Opinion.tree(tree))
  for _ in 0..rng.below(3) {
    unplaced = names.filter(_ => rng.below(4) > 0) + ["stranger"]
    opinions.push(Opinion.tree(Tree.group(unplaced.map(item => Tree.leaf(item)))))
  }

  (tree, opinions)
}

test "each group has the votes that the model counts" (seed: u64) {
  (tree, opinions) = random_case(seed)
  root = tree.root() else panic("it has items")
  expect support(tree, opinions).groups.map(group => "{group.items} {(group.backing, group.votes)}")
    == groups_under(root, opinions)
}

test "each item has the statements that the model counts" (seed: u64) {
  (tree, opinions) = random_case(seed)
  var made = opinions.flat_map(statements_of)
  made.retain(said => tree.has(said.first) and tree.has(said.second) and tree.has(said.odd))
  report = support(tree, opinions)
  expect report.items.size == tree.items.size
  for at, item in tree.items {
    naming = made.filter(said => item == said.first or item == said.second or item == said.odd)
    expect report.items[at].item == item and report.items[at].statements == naming.size
    expect report.items[at].broken == naming.count(said => not tree.satisfies(said))
  }
}

// Returns the text of each branch that trimming leaves directly under `parent`.
fn trimmed_children(parent: Branch, opinions: [Opinion], percent: Int) -> List<Text> {
  var children = List<Text>()
  for child in parent.children() {
    if child.items() is [item] { children.push(item) }

    // allow(may-not-terminate): a child has fewer items than its parent.
    below = trimmed_children(child, opinions, percent)
    (backing, votes) = votes_on(child, parent, opinions)
    if backing > votes * percent / 100 {
      children.push("({below.join(", ")})")
    } else {
      children.append(below)
    }
  }

  children
}

test "trimming leaves the groups that the model does, in order" (seed: u64) {
  (tree, opinions) = random_case(seed)
  root = tree.root() else panic("it has items")
  if tree.items.size == 1 { return }
  for percent in [0, 25, 33, 50, 99, 100] {
    expect "{trim(tree, opinions, percent)}"
      == "({trimmed_children(root, opinions, percent).join(", ")})"
  }
}
