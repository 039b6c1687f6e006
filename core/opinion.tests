fn opinions() -> List<Opinion> {
  [Opinion.tree(Tree.parse("((a, b), c)"), "Ann"), Opinion.answer("c", "d", odd: "a")]
}

test "a tree has to have the items that were mentioned, and no others" {
  expect has_right_items(Tree.parse("(d, c, b, a)"), opinions())
  expect not has_right_items(Tree.parse(each("(a, b, c)", "(a, b, c, d, e)")), opinions())
}

test "each opinion is honored or not on its own" {
  one = Tree.parse("((a, b), c, d)")
  other = Tree.parse("(a, b, (c, d))")
  expect opinions().map(opinion => opinion.is_honored_by(one)) == [true, false]
  expect opinions().map(opinion => opinion.is_honored_by(other)) == [false, true]
}

test "a citation has to name the opinion that made its statement" {
  citation = Citation { statement: Statement("a", "b", "c"), opinion: 0, author: "Ann" }
  expect "{citation}" == "Ann: a and b are closer to each other than to c"
  expect citation.is_accurate(opinions())
  wrong = each(
    Citation { ..citation, statement: Statement("a", "c", "b") },
    Citation { ..citation, author: "Bo" },
    Citation { ..citation, opinion: 1, author: "" },
    Citation { ..citation, opinion: 2 },
  )
  expect not wrong.is_accurate(opinions())
}
