import ./problem { Problem }
import ./sieve { sift }
import /tests/shorthand { answer }

// Each answer is followed by its trust, as in "ab|c1".
fn with_trusts(words: Str) -> List<Opinion> {
  words.words().map(word => answer(word[..4], trust: word[4] - '0'))
}

// The search takes `searched` in the order given, whatever their trusts are.
fn passes(searched: Str, really_said: Str, tree: Str, peers: Peers = :earlier) -> Bool {
  problem = Problem.of(with_trusts(searched))
  account = sift(problem.constraints).ledger.into_account()
  is_fair(account, problem.names, Tree.parse(tree), with_trusts(really_said), peers)
}

test "a statement may lose to a more trusted one, or to an earlier one with equal trust" {
  said = each("ab|c1 bc|a0", "ab|c0 bc|a0", "ab|c2 bc|a1 ac|b0")
  expect passes(said, said, "((a, b), c)")
}

test "a search that ignored the ranking is caught" {
  said = each("ab|c0 bc|a1", "ab|c1 bc|a0 ac|b2")
  expect not passes(said, said, "((a, b), c)", each(Peers.all))
}

test "a statement may only lose to a later one if all peers count, and never to a weaker one" {
  problem = Problem.of(with_trusts("bc|a0 ab|c0"))
  account = sift(problem.constraints.reversed()).ledger.into_account()
  tree = Tree.parse("((a, b), c)")
  expect is_fair(account, problem.names, tree, with_trusts("bc|a0 ab|c0"), :earlier_or_later)
  expect not is_fair(account, problem.names, tree, with_trusts("bc|a0 ab|c0"), :earlier)
  expect not is_fair(account, problem.names, tree, with_trusts("bc|a1 ab|c0"), :earlier_or_later)
}

test "a statement may not lose to one that wasn't kept, or was never made" {
  expect not passes("ab|c1 bc|a0", "ab|c1 bc|a0", "(a, b, c)")
  expect not passes("ab|c1 bc|a0", "ac|b1 bc|a0", "((a, b), c)")
}
