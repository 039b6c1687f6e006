// Each item is a letter, and "abc" says that a and b are closer to each other than to c.
fn tangle_of(items: Str, answers: [Str]) -> Tangle {
  citations = List.filled_by(answers.size, opinion => {
    letters = answers[opinion]
    statement = Statement.of_distinct(letters[..1], letters[1..2], letters[2..])
    Citation { statement, opinion, author: "" }
  })

  Tangle { items: items.char_list().map(letter => "{letter}"), citations }
}

fn Tangle.opinions(self) -> List<Opinion> {
  @citations.map(citation => Opinion { content: :answer(citation.statement) })
}

test "a tangle is genuine only if its statements were made" {
  tangle = tangle_of("abcd", ["abc", "bcd", "cda"])
  expect tangle.is_genuine(tangle.opinions())
  expect not tangle.is_genuine(tangle.opinions().reversed())
}

test "a group that can be divided isn't a tangle" {
  tangle = each(
    tangle_of("a", []),
    tangle_of("abc", ["abc"]),
    tangle_of("abc", ["abc", "abc"]),
    tangle_of("abc", ["abc", "bcd"]),
    tangle_of("abcd", ["abc", "cda", "cdb"]),
  )
  expect not tangle.is_genuine(tangle.opinions())
}

test "a tangle can't list an item twice" {
  tangle = tangle_of("abca", ["abc", "bca", "abc"])
  expect not tangle.is_genuine(tangle.opinions())
}

test "a tangle explains itself" {
  expect "{tangle_of("abc", ["abc", "bca"])}" == """
    no tree can divide a, b, c:
    - opinion 0: a and b are closer to each other than to c
    - opinion 1: b and c are closer to each other than to a
    """
}
