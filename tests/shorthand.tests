// Writes small opinions briefly. In an answer each item is a letter, and "ab|c" says that a and b
// are closer to each other than to c.

import closeness { Citation, Opinion, Statement, Tangle, Tree, build }

pub fn statement_of(text: Str) -> Statement {
  if text.size != 4 or text[2] != '|' { panic("a statement is written as ab|c") }
  Statement(text[..1], text[1..2], text[3..]) catch repeated { panic("{repeated}") }
}

pub fn answer(text: Str, trust: Int = 0, author: Str = "") -> Opinion {
  Opinion { content: :answer(statement_of(text)), author, trust }
}

pub fn answers(texts: [Str], trust: Int = 0) -> List<Opinion> {
  texts.map(text => answer(text, trust))
}

pub fn partial(text: Str, trust: Int = 0, author: Str = "") -> Opinion {
  Opinion.tree(Tree.parse(text), author, trust)
}

pub fn cited(text: Str, opinion: Size, author: Str = "") -> Citation {
  Citation { statement: statement_of(text), opinion, author }
}

pub fn copies_of(opinions: [Opinion], count: Size) -> List<Opinion> {
  opinions.flat_map(opinion => List.filled(count, opinion))
}

pub fn tangle_of(opinions: [Opinion], leave_out: [Str] = []) -> Tangle {
  _ = build(opinions, leave_out) catch tangle { return tangle }
  panic("these opinions should conflict")
}
