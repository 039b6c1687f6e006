fn pile(items: [Str]) -> Tree { Tree.group(items.map(item => Tree.leaf(item))) }

fn animals() -> Tree { Tree.group([pile(["cat", "dog", "fox"]), Tree.leaf("eel")]) }

test "a statement is satisfied when a group has its pair without the odd one" {
  expect animals().satisfies(Statement("cat", "fox", "eel"))
  expect not animals().satisfies(Statement("cat", "eel", "fox"))
}

test "a tree says nothing about three members of one group, or an item that it lacks" {
  expect not animals().satisfies(Statement("cat", "dog", "fox"))
  expect not animals().satisfies(Statement("cat", "dog", "oak"))
  expect animals().has("eel") and not animals().has("oak")
}

test "a tree is walked from its root" {
  tree = animals()
  root = tree.root() else panic("it has items")
  expect root.items() == tree.items
  expect root.children().map(child => child.items().join(" ")) == ["cat dog fox", "eel"]
  expect root.children().map(child => child.children().size) == [3, 0]
}

test "empty groups and groups of one add nothing" {
  expect pile([]).root() is none
  expect Tree.group([pile([]), animals()]) == animals()
}

expect Tree.group([animals(), Tree.leaf("dog")]) fails RepeatedItem { item: "dog" }
