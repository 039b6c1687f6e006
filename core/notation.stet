// Reads trees from text, such as `((cat, dog), 'sea bass')`.

part of tree

// A colon and square brackets start Newick's lengths and comments. If a bare name could hold them,
// `cat:0.1` and `cat:0.2` would silently be two items.
const punctuation = ascii_set("(),;:[]'\n\r")

// Reads a tree. A group is a list in parentheses, and the text may end with a semicolon. A name
// that has any of ( ) , ; : [ ] ' or a line break goes in single quotes, with '' for a quote.
pub fn Tree.parse(text: Str) -> Tree fails scan.ParseError | RepeatedItem {
  var input = scan.new(text), shape = Shape.new(), items = List<Text>()
  if input.skip_to_token() is some(next) and next != ';' {
    read_tree(edit input, edit shape, edit items)
  }

  _ = input.eat_token(";")
  input.expect_end()
  Tree.of_shape(shape, items)
}

fn read_tree(edit input: scan.Scanner, edit shape: Shape, edit items: List<Text>) {
  // How many members each open group has, counting the one that's being read.
  var open = List<Size>()
  loop {
    while input.eat_token("(") { open.push(1) }
    items.push(read_name(edit input))
    shape.add_leaf()
    while not open.is_empty() and input.eat_token(")") { shape.join(open.remove(open.size - 1)) }
    if open.is_empty() { return }
    if not input.eat_token(",") {
      fail input.error("expected a comma or a closing parenthesis")
    }

    open[open.size - 1] += 1
  }
}

fn read_name(edit input: scan.Scanner) -> Text {
  if not input.eat_token("'") {
    bare = input.eat_until_one_of(punctuation).trim()
    if bare.is_empty() { fail input.error("expected a name or a group") }
    return bare
  }

  var name = ""
  loop {
    name.add(input.eat_until('\''))
    if not input.eat("'") { fail input.error("expected a closing quote") }
    if not input.eat("'") { return name }
    name.add("'")
  }
}
