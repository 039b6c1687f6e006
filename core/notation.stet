// Reads trees from text, such as `((cat, dog), 'sea bass')`.

part of tree

// A colon and square brackets start Newick's lengths and comments. If a bare name could hold them,
// `cat:0.1` and `cat:0.2` would silently be two items.
const punctuation = ascii_set("(),;:[]'\n\r")

// Pasted text often has these, and they look just like spaces.
const no_break_space = "\u{a0}"

// Reads a tree. A group is a list in parentheses, and the text may end with a semicolon. Spaces and
// no-break spaces around a name are ignored. A name goes in single quotes, with '' for a quote, if
// it has any of ( ) , ; : [ ] ' or a line break, or begins with a double quote.
pub fn Tree.parse(text: Str) -> Tree fails scan.ParseError | RepeatedItem {
  var input = scan.new(text), shape = Shape.new(), items = List<Text>()
  skip_spaces(edit input)
  if input.peek_byte() is some(next) and next != ';' {
    read_tree(edit input, edit shape, edit items)
  }

  _ = eat_mark(edit input, ";")
  skip_spaces(edit input)
  input.expect_end()
  Tree.of_shape(shape, items)
}

fn read_tree(edit input: scan.Scanner, edit shape: Shape, edit items: List<Text>) {
  // How many members each open group has, counting the one that's being read.
  var open = List<Size>()
  loop {
    while eat_mark(edit input, "(") { open.push(1) }
    items.push(read_name(edit input))
    shape.add_leaf()
    while not open.is_empty() and eat_mark(edit input, ")") {
      shape.join(open.remove(open.size - 1))
    }

    if open.is_empty() { return }
    if not eat_mark(edit input, ",") {
      fail input.error("expected a comma or a closing parenthesis")
    }

    open[open.size - 1] += 1
  }
}

fn read_name(edit input: scan.Scanner) -> Text {
  if not eat_mark(edit input, "'") {
    // Double quotes would silently be part of the name, and a comma within them would cut it.
    if input.peek_byte() == '"' {
      fail input.error("use single quotes around a name, not double quotes")
    }

    bare = without_last_spaces(input.eat_until_one_of(punctuation))
    if bare.is_empty() { fail input.error("expected a name or a group") }
    return bare
  }

  var name = ""
  loop {
    name.add(input.eat_until('\''))
    if not input.eat("'") { fail input.error("expected a closing quote") }
    if not input.eat("'") { return name }
    name.add("'")
  }
}

fn eat_mark(edit input: scan.Scanner, mark: Str) -> Bool {
  skip_spaces(edit input)
  input.eat(mark)
}

fn skip_spaces(edit input: scan.Scanner) {
  _ = input.skip_to_token()
  while input.eat(no_break_space) { _ = input.skip_to_token() }
}

fn without_last_spaces(text: Str) -> Str {
  var rest = text.trim_end()
  while rest.strip_suffix(no_break_space) is some(shorter) { rest = shorter.trim_end() }
  rest
}
