import random { Rng }
import scan

fn pile(items: [Str]) -> Tree { Tree.group(items.map(item => Tree.leaf(item))) }

fn animals() -> Tree { Tree.group([pile(["cat", "dog", "fox"]), Tree.leaf("eel")]) }

test "a statement is satisfied when a group has its pair without the odd one" {
  expect animals().satisfies(Statement("cat", "fox", "eel"))
  expect not animals().satisfies(Statement("cat", "eel", "fox"))
}

test "a tree says nothing about three members of one group, or an item that it lacks" {
  expect not animals().satisfies(Statement("cat", "dog", "fox"))
  expect not animals().satisfies(Statement("cat", "dog", "oak"))
  expect animals().has("eel") and not animals().has("oak")
}

test "a tree is walked from its root" {
  tree = animals()
  root = tree.root() else panic("it has items")
  expect root.items() == tree.items
  expect root.children().map(child => child.items().join(" ")) == ["cat dog fox", "eel"]
  expect root.children().map(child => child.children().size) == [3, 0]
}

test "empty groups and groups of one add nothing" {
  expect pile([]).root() is none
  expect Tree.group([pile([]), animals()]) == animals()
}

expect Tree.group([animals(), Tree.leaf("dog")]) fails RepeatedItem { item: "dog" }

test "a tree is read from text" {
  expect Tree.parse(" ((cat,dog ,\n fox), (eel));\n") == animals()
  expect Tree.parse("(sea bass, 'it''s (odd)', é)").items == ["sea bass", "it's (odd)", "é"]
  expect Tree.parse("cat") == Tree.leaf("cat")
  expect Tree.parse(" ") == pile([]) and Tree.parse(";") == pile([])
}

expect "{animals()}" == "((cat, dog, fox), eel)"
expect Tree.parse("(a, ('a', b))") fails RepeatedItem { item: "a" }
expect Tree.parse("(a,\n b:1)") fails scan.ParseError { line: 2, column: 3, .. }

test "malformed text is refused" {
  text = each("(", "()", "(a", "(a,)", "(,a)", "a)", "a, b", "(a, b)c", "'a", "(a\nb)", "a;b")
  expect Tree.parse(text) fails scan.ParseError { .. }
}

test "a bare name can't begin with a double quote" {
  _ = Tree.parse(each(`("a, b", c)`, `("cat", dog)`)) catch scan.ParseError(refusal) {
    expect refusal.message.contains("single quotes") and refusal.column == 2
    return
  }

  panic("it should have been refused")
}

// Each ~ stands for a no-break space.
fn pasted(text: Str) -> Text { text.replace("~", "\u{a0}") }

test "a no-break space is ignored where a space is" {
  expect Tree.parse(pasted("((a,~b),~(c~, d))")) == Tree.parse("((a, b), (c, d))")
  expect Tree.parse(pasted(each("~", "~ ~;~"))) == pile([])
}

test "a refusal counts a no-break space as one column" {
  (text, column, message) = each(
    (`(~"a", b)`, 3, "use single quotes around a name, not double quotes"),
    ("(a,~)", 5, "expected a name or a group"),
  )
  _ = Tree.parse(pasted(text)) catch scan.ParseError(refusal) {
    expect refusal.line == 1 and refusal.column == column and refusal.message == message
    return
  }

  panic("it should have been refused")
}

test "a name keeps its double quotes and no-break spaces" {
  (text, first, second) = each(
    (`('"cat"', dog)`, `"cat"`, "dog"),
    (`(12" ruler, b)`, `12" ruler`, "b"),
    ("('~b', b)", "~b", "b"),
    ("(sea~bass, a)", "sea~bass", "a"),
  )
  tree = Tree.parse(pasted(text))
  expect tree.items == [pasted(first), second] and "{tree}" == pasted(text)
}

test "any names read back as they were written" (left: Set<Text>, right: Set<Text>) {
  halves = [left, right.difference(left)].map(half => Tree.group(half.map(item => Tree.leaf(item))))
  tree = Tree.group(halves)
  expect Tree.parse("{tree}") == tree
}

test "any text is refused, or reads as a tree that reads back" (picks: List<u8>) {
  tokens = ["(", "(", ")", ",", "'", " ", "a", "b", "c", ";"]
  tree = Tree.parse(picks.map(pick => tokens[pick % 10]).join("")) catch _ { return }
  expect Tree.parse("{tree}") == tree
}

const spaces = " \t\n\r\u{c}\u{a0}"

fn drawn(alphabet: Str, most: Size, edit rng: Rng) -> Text {
  letters = alphabet.char_list()
  List.filled_by(rng.below(most + 1), _ => "{letters[rng.below(letters.size)]}").join("")
}

fn needs_quotes(name: Str) -> Bool {
  letters = name.char_list()
  letters.is_empty()
    or letters[0] == '"'
    or [letters[0], letters[letters.size - 1]].any(end => spaces.char_list().has(end))
    or letters.any(letter => "(),;:[]'\n\r".char_list().has(letter))
}

// The bytes of à end as a no-break space's do, and no other wide space is ignored.
fn awkward_name(edit rng: Rng) -> Text { drawn("aà\"\"', \t\u{a0}\u{a0}\u{2003}", 4, edit rng) }

test "a name is quoted just when it has to be, and no spaces around it change it" (seed: u64) {
  var rng = random.new(seed)
  for _ in 0..20 {
    name = awkward_name(edit rng)
    written = if needs_quotes(name) { "'{name.replace("'", "''")}'" } else { name }
    nested = Tree.group([pile([name, "y"]), Tree.leaf("z")])
    (tree, tokens) = if rng.below(2) == 0 {
      (nested, ["", "(", "(", written, ",", "y", ")", ",", "z", ")", ";"][..])
    } else {
      (Tree.leaf(name), ["", written][..])
    }

    expect "{Tree.leaf(name)}" == written
    expect Tree.parse(tokens.map(token => token + drawn(spaces, 3, edit rng)).join("")) == tree
  }
}

test "no text without single quotes gives a name that needs them" (seed: u64) {
  var rng = random.new(seed)
  for _ in 0..20 {
    text = "({awkward_name(edit rng)},{awkward_name(edit rng)})".replace("'", "")
    tree = Tree.parse(text) catch _ { continue }
    expect not tree.items.any(item => needs_quotes(item))
  }
}

test "a very deep tree is read and written" {
  text = "(".repeat(100_000) + "a" + List.filled_by(100_000, n => ", {n})").join("")
  expect "{Tree.parse(text)}" == text
}

test "a tree breaks into three-item statements" {
  expect Tree.parse("(((a, b), c), d)").statements() == [
    Statement("a", "b", "c"),
    Statement("a", "b", "d"),
    Statement("a", "c", "d"),
    Statement("b", "c", "d"),
  ]
  expect pile(["a", "b", "c"]).statements().is_empty()
}

test "a tree honors one that has fewer items or fewer groups" {
  partial = each("", "(e, a)", "((c, a), e)", "((a, b, c), d, e)", "((e, d), (c, (b, a)))")
  expect Tree.parse("(((a, b), c), (d, e))").honors(Tree.parse(partial))
}

test "a tree doesn't honor one with another item or another group" {
  partial = each("(a, z)", "((a, c), b)", "((a, c), d, b)", "((a, b, c, d), e)")
  expect not Tree.parse("(((a, b), c), (d, e))").honors(Tree.parse(partial))
}

test "trees are only equal if they have the same groups in the same order" {
  expect Tree.parse("((a, b), c)") != Tree.parse(each("(a, b, c)", "(a, (b, c))", "((b, a), c)"))
}

test "without some items, a group of one is just its member and an empty group goes" {
  (text, expected) = each(
    ("((a, b, x), (c, d))", "((a, b), (c, d))"),
    ("(((a, x), b), (y, c), d)", "((a, b), c, d)"),
    ("(a, (x, y), (c, b))", "(a, (c, b))"),
    ("((x, ((a, b), y)), c)", "((a, b), c)"),
    ("(x, (a, (b, c)))", "(a, (b, c))"),
    ("((x, a), y)", "a"),
    ("(x, y)", ""),
    ("", ""),
  )
  expect Tree.parse(text).without(Set<Text>.of(["x", "y"])) == Tree.parse(expected)
}

fn walked(branch: Branch) -> Text {
  children = branch.children()
  if children.is_empty() { branch.items()[0] } else { "({children.map(walked).join(", ")})" }
}

// Each step adds an item, and then may group the last few trees.
type Steps = List<u8> where it.size <= 100

test "a tree that's made in code is written, walked and read as it was made" (steps: Steps) {
  var trees = List<Tree>(), texts = List<Text>()
  for item, step in steps {
    trees.push(Tree.leaf("{item}"))
    texts.push("{item}")
    from = max(trees.size - step % 4, 0)
    if trees.size - from < 2 { continue }
    tree = Tree.group(trees.split_off(from))
    text = "({texts.split_off(from).join(", ")})"
    expect "{tree}" == text and tree.root().map(walked) == text and Tree.parse(text) == tree
    trees.push(tree)
    texts.push(text)
  }
}
