// Checks that studies which are large, but not hard, take seconds at most.

import closeness {
  Compromise, Opinion, Statement, Tree, build, build_by_agreement, build_dropping_conflicts,
  support, trim,
}
import random { Rng }
import unix { Process }

const time_limit = 10s

// Unlike the clock, this leaves out the time that other programs take.
fn cpu_time() -> Duration {
  :ok(user, _, _) = Process.resource_usage() else panic("a process can read its own usage")
  Duration.from_ms(user / 1000)
}

fn timed<T: Owned, E>(call: fn() -> T fails E) -> (T, Duration) {
  start = cpu_time()
  outcome = call()
  (outcome, cpu_time() - start)
}

fn quickly<T: Owned, E>(job: Str, call: fn() -> T fails E, limit: Duration = time_limit) -> T {
  (outcome, time) = timed(call)
  if time > limit {
    Log.line("{job} took {time}, with a limit of {limit}")
    panic("a call was too slow")
  }

  outcome
}

fn count_cited(opinions: [Opinion]) -> Size {
  _ = build(opinions) catch tangle { return tangle.citations.size }
  0
}

// Each answer is about the next three items of a ring, and the conflict needs them all.
fn check_long_conflict(size: Size) {
  names = List.filled_by(size + 1, at => "x{at + 1}") + ["x1"]
  ring = List.filled_by(size, at => Opinion.answer(names[at], names[at + 1], odd: names[at + 2]))
  cited = quickly("a long conflict", () => count_cited(ring))
  if cited != size { panic("a failure cited {cited} of {size} answers") }
}

fn hidden_tree(item_count: Size, edit rng: Rng) -> Tree {
  var parts = List.filled_by(item_count, item => Tree.leaf("{item}"))
  while parts.size > 1 {
    rng.shuffle(edit parts)
    pair = parts.split_off(parts.size - 2)
    parts.push(Tree.group(pair))
  }

  parts[0]
}

// They're about one hidden tree, but a tenth of them are random.
fn noisy_answers(count: Size, item_count: Size) -> List<Opinion> {
  var rng = random.new(u64(count))
  hidden = hidden_tree(item_count, edit rng)
  List.filled_by(count, at => {
    loop {
      names = List.filled_by(3, _ => "{rng.below(item_count)}")
      said = Statement(names[0], names[1], names[2]) catch _ { continue }
      if at % 10 == 5 or hidden.satisfies(said) { return Opinion { content: :answer(said) } }
    }
  })
}

fn as_tree(opinion: Opinion) -> Opinion {
  :answer(said) = opinion.content else return opinion
  Opinion.tree(Tree.parse("(({said.first}, {said.second}), {said.odd})"), trust: opinion.trust)
}

fn is_same(one: Compromise, other: Compromise) -> Bool {
  one.tree == other.tree
    and one.dropped.list() == other.dropped.list()
    and one.dropped.count_by_opinion == other.dropped.count_by_opinion
}

fn check_answers_as_trees(count: Size) {
  answers = noisy_answers(count, 200)
  trees = answers.map(answer => as_tree(answer))
  found = quickly("dropping among {count} trees", () => build_dropping_conflicts(trees))
  if not is_same(found, build_dropping_conflicts(answers)) { panic("trees lost other statements") }
}

// What else a study of answers has.
type Mix = nothing | tree_first | tree_last | many_trusts | new_items

fn Mix.opinions(self, answers: [Opinion]) -> List<Opinion> {
  var rng = random.new(1)
  larger = List.filled(1, Opinion.tree(hidden_tree(12, edit rng)))
  match self {
    :nothing => answers
    :tree_first => larger + answers
    :tree_last => answers + larger
    :many_trusts => answers.map(answer => Opinion { ..answer, trust: rng.below(20) })
    :new_items => List.filled_by(answers.size, at => {
      // One dispute keeps coming up, while the other answers each bring in an item.
      match at % 4 {
        0 => Opinion.answer("a", "b", odd: "c")
        2 => Opinion.answer("a", "c", odd: "b")
        else => Opinion.answer("a", "new {at}", odd: "b")
      }
    })
  }
}

type Way = dropping | agreement

fn Way.build(self, opinions: [Opinion]) -> Compromise {
  match self {
    :dropping => build_dropping_conflicts(opinions)
    :agreement => build_by_agreement(opinions)
  }
}

// A limit is several times what's needed.
fn check_trees_cost_as_answers(way: Way, mix: Mix, count: Size) {
  answers = mix.opinions(noisy_answers(count, 200))
  (_, time) = timed(() => way.build(answers))
  for share in [50, 100] {
    trees = List.filled_by(answers.size, at => if at % 100 < share {
      as_tree(answers[at])
    } else {
      answers[at]
    })

    job = "{way} with {mix}, and {share}% of {count} answers as trees"
    _ = quickly(job, () => way.build(trees), limit: time * 10 + 1s)
  }
}

fn flat_tree(names: [Text]) -> Tree { Tree.group(names.map(name => Tree.leaf(name))) }

fn check_unplaced_items(size: Size) {
  flat = flat_tree(["a", "b", "c"] + List.filled_by(size - 3, at => "x{at}"))
  var opinions: List<Opinion> = [Opinion.tree(flat), Opinion.answer("a", "b", odd: "c")]
  tree = quickly("building", () => build(opinions))
  groups = quickly("support", () => {
    support(tree, opinions).groups
      .map(group => "{group.items.join(" ")} {group.backing}/{group.votes}")
  })

  if groups != ["a b 1/{size - 1}"] { panic("support gave {groups}") }
  if quickly("trimming", () => trim(tree, opinions, 0)) != tree { panic("a group was trimmed") }
  if quickly("trimming", () => trim(tree, opinions, 50)) != flat { panic("a group was left") }

  opinions.push(Opinion.answer("a", "c", odd: "b"))
  lost = quickly("agreement", () => build_by_agreement(opinions)).dropped.count_by_opinion
  if lost is not [0, 0, 1] | [0, 1, 0] { panic("agreement dropped {lost}") }
}

// The flat trees share some of the study's items, and come before it with any trust.
fn check_flat_trees_add_little(study: [Opinion], flat_size: Size, flat_count: Size) {
  (_, time) = timed(() => build_by_agreement(study))
  for trust in -1..=1 {
    flats = List.filled_by(flat_count, at => {
      names = List.filled_by(flat_size, item => "{at * flat_size + item}")
      Opinion.tree(flat_tree(names), trust: trust)
    })

    opinions = flats + study
    job = "{flat_count} flat trees of {flat_size} with trust {trust}"
    limit = time * 2 + 5s
    tree = quickly("agreement on {job}", () => build_by_agreement(opinions), limit).tree
    _ = quickly("support of {job}", () => support(tree, opinions).groups.size, limit)
    _ = quickly("trimming with {job}", () => trim(tree, opinions, 50), limit)
  }
}

// Each group of a chain has one more item than the last, and only that item's pairs are its own.
fn check_flat_votes_on_chain(size: Size) {
  chain =
    Tree.parse("(".repeat(size - 1) + "0" + List.filled_by(size - 1, at => ",{at + 1})").join(""))
  opinions = [Opinion.tree(flat_tree(chain.items))]
  is_right = quickly("support of a chain", () => {
    support(chain, opinions).groups.all(group => group.votes == group.items.size - 1)
  })

  if not is_right { panic("a flat tree cast the wrong votes") }
}

fn main() {
  for size in [20_000, 100_000] {
    var rng = random.new(1)
    trees = List.filled_by(500, _ => Opinion.tree(hidden_tree(8, edit rng)))
    for study in [noisy_answers(20_000, 200), trees] {
      check_flat_trees_add_little(study, size, 1)
      check_flat_trees_add_little(study, 4, size / 4)
    }

    check_flat_votes_on_chain(size)
  }

  for size in [25_000, 100_000] { check_unplaced_items(size) }
  for size in [20_000, 200_000] { check_long_conflict(size) }
  for count in [4000, 20_000] {
    for way in Way.all {
      for mix in Mix.all { check_trees_cost_as_answers(way, mix, count) }
    }

    check_answers_as_trees(count)
  }
}
