import ./problem { Problem }
import ./dropped { dropped_of }

type Name = a | b | c | d

// A statement that the report says an opinion lost.
fn lost(first: Name, second: Name, odd: Name, opinion: u32 = 0) -> Triple {
  Triple { first: Item(Int(first)), second: Item(Int(second)), odd: Item(Int(odd)), opinion }
}

fn passes(text: Str, triples: List<Triple>, disputed: List<Name>) -> Bool {
  opinions = [Opinion.tree(Tree.parse("((a, b), (c, d))")), Opinion.answer("a", "c", odd: "d")]
  problem = Problem.of(opinions)
  disputed_by_opinion = Map.of_pairs([(Size(0), disputed.map(name => Item(Int(name))))])
  dropped = dropped_of(triples, problem.names, opinions)
  tree = Tree.parse(text)
  numbers = tree.items.map(item => Item(problem.names.find(item) else panic("it's mentioned")))
  is_exact(dropped, tree, opinions, numbers, disputed_by_opinion)
}

test "a true report passes" {
  expect passes("((a, b), (c, d))", [lost(:a, :c, :d, opinion: 1)], disputed: [])
  expect passes(
    "(((a, b), c), d)",
    [lost(:c, :d, :a), lost(:d, :c, :b)],
    disputed: each([:c], [:d], [:a, :b, :c, :d]),
  )
  expect passes(
    "(a, b, c, d)",
    [
      lost(:a, :b, :d),
      lost(:a, :b, :c),
      lost(:c, :d, :a),
      lost(:c, :d, :b),
      lost(:a, :c, :d, opinion: 1),
    ],
    disputed: [:a, :c],
  )
}

test "a report can't leave out a broken statement" {
  expect not passes("((a, b), (c, d))", [], disputed: [])
  expect not passes(
    "(((a, b), c), d)",
    each([], [lost(:c, :d, :a)], [lost(:c, :d, :b)]),
    disputed: each([], [:a], [:c]),
  )
}

test "a report can't list a statement that holds, wasn't made or is listed already" {
  report: List<Triple> = each(
    [lost(:a, :b, :c), lost(:c, :d, :a), lost(:c, :d, :b)],
    [lost(:c, :d, :a), lost(:c, :d, :b), lost(:a, :c, :d, opinion: 1)],
    [lost(:c, :d, :a), lost(:c, :d, :b), lost(:a, :d, :b)],
    [lost(:c, :d, :a), lost(:c, :d, :b, opinion: 1)],
    [lost(:c, :d, :a), lost(:c, :d, :a)],
    [lost(:c, :d, :a), lost(:c, :d, :b), lost(:c, :d, :a), lost(:c, :d, :b)],
  )
  expect not passes("(((a, b), c), d)", report, disputed: each([:c], [:c, :c]))
  expect not passes(
    "((a, b), (c, d))",
    each(
      [lost(:a, :d, :c, opinion: 1)],
      [lost(:a, :c, :d, opinion: 1), lost(:a, :c, :d, opinion: 1)],
      [lost(:a, :c, :d)],
    ),
    disputed: [],
  )
}

test "a report can't name an item that doesn't exist" {
  unknown = Triple { ..lost(:a, :c, :d, opinion: 1), odd: 4 }
  expect not passes("((a, b), (c, d))", [unknown], disputed: [])
}
