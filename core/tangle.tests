import /tests/shorthand { cited }

// Each item is a letter. Nothing checks that the answers tangle them.
fn alleged(items: Str, answers: [Str]) -> Tangle {
  citations = List.filled_by(answers.size, opinion => cited(answers[opinion], opinion))
  Tangle { items: items.char_list().map(letter => "{letter}"), citations }
}

fn Tangle.opinions(self) -> List<Opinion> {
  @citations.map(citation => Opinion { content: :answer(citation.statement) })
}

test "a tangle is genuine only if its statements were made" {
  tangle = alleged("abcd", ["ab|c", "bc|d", "cd|a"])
  expect tangle.is_genuine(tangle.opinions())
  expect not tangle.is_genuine(tangle.opinions().reversed())
}

test "a group that can be divided isn't a tangle" {
  tangle = each(
    alleged("a", []),
    alleged("abc", ["ab|c"]),
    alleged("abc", ["ab|c", "ab|c"]),
    alleged("abc", ["ab|c", "bc|d"]),
    alleged("abcd", ["ab|c", "cd|a", "cd|b"]),
  )
  expect not tangle.is_genuine(tangle.opinions())
}

test "a tangle can't list an item twice" {
  tangle = alleged("abca", ["ab|c", "bc|a", "ab|c"])
  expect not tangle.is_genuine(tangle.opinions())
}

test "a tangle explains itself" {
  expect "{alleged("abc", ["ab|c", "bc|a"])}" == """
    no tree can divide a, b, c:
    - opinion 0: a and b are closer to each other than to c
    - opinion 1: b and c are closer to each other than to a
    """
}
