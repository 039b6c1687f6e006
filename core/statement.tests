test "the order of the pair doesn't matter, but the odd one does" {
  expect Statement("cat", "dog", "eel") == Statement("dog", "cat", "eel")
  expect Statement("cat", "dog", "eel") != Statement("cat", "eel", "dog")
}

test "a statement needs three different items" {
  expect Statement("a", "a", "b") fails RepeatedItem { item: "a" }
  expect Statement("a", "b", "a") fails RepeatedItem { item: "a" }
  expect Statement("a", "b", "b") fails RepeatedItem { item: "b" }
}
