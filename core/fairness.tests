import ./constraint { Problem }
import ./sieve { sift }

// "abc" says that a and b are closer to each other than to c, and the digit after it is its trust.
fn answers(words: Str) -> List<Opinion> {
  words.words().map(word => Opinion.answer(word[..1], word[1..2], word[2..3], trust: word[3] - '0'))
}

// The search takes `searched` in the order given, whatever their trusts are.
fn passes(searched: Str, really_said: Str, tree: Str, peers: Peers = :earlier) -> Bool {
  problem = Problem.of(answers(searched))
  account = sift(problem.constraints).ledger.into_account()
  is_fair(account, problem.names, Tree.parse(tree), answers(really_said), peers)
}

test "a statement may lose to a more trusted one, or to an earlier one with equal trust" {
  said = each("abc1 bca0", "abc0 bca0", "abc2 bca1 acb0")
  expect passes(said, said, "((a, b), c)")
}

test "a search that ignored the ranking is caught" {
  said = each("abc0 bca1", "abc1 bca0 acb2")
  expect not passes(said, said, "((a, b), c)", each(Peers.all))
}

test "a statement may only lose to a later one if all peers count, and never to a weaker one" {
  problem = Problem.of(answers("bca0 abc0"))
  account = sift(problem.constraints.reversed()).ledger.into_account()
  tree = Tree.parse("((a, b), c)")
  expect is_fair(account, problem.names, tree, answers("bca0 abc0"), :earlier_or_later)
  expect not is_fair(account, problem.names, tree, answers("bca0 abc0"), :earlier)
  expect not is_fair(account, problem.names, tree, answers("bca1 abc0"), :earlier_or_later)
}

test "a statement may not lose to one that wasn't kept, or was never made" {
  expect not passes("abc1 bca0", "abc1 bca0", "(a, b, c)")
  expect not passes("abc1 bca0", "acb1 bca0", "((a, b), c)")
}
