import closeness { Opinion, build }
import random { Rng }
import ./made_up { random_opinions }
import ./model { World, bits_of, fact_of, groups_of, trees_satisfying }

// Returns whether there was a tree.
fn check_build(world: World) -> Bool {
  facts = world.facts.flat_map(made => made)
  tree = build(world.opinions) catch tangle {
    cited = tangle.citations.map(citation => fact_of(citation.statement))
    expect trees_satisfying(facts).is_empty() and trees_satisfying(cited).is_empty()
    expect Set.of(tangle.items).size == tangle.items.size
    for at, fact in cited {
      expect world.facts[tangle.citations[at].opinion].has(fact)
      expect (fact.pair | fact.odd) & ~bits_of(tangle.items) == 0
      expect not trees_satisfying(cited[..at] + cited[at + 1..]).is_empty()
    }

    return false
  }

  groups = groups_of(tree)
  expect tree.items.sorted() == world.items.keys().sorted()
  expect facts.all(fact => fact.holds_in(groups))

  // No group is made up: without any one of them, a statement would break.
  for group in groups.filter(bits => bits & (bits - 1) != 0) {
    expect not facts.all(fact => fact.holds_in(groups.filter(other => other != group)))
  }

  true
}

test "build agrees with a search of all trees" {
  first = each(0..10) * 300
  var built = 0
  for seed in first..first + 300 { built += Int(check_build(World.generate(seed))) }
  expect 75 < built < 225  // Both outcomes are common.
}

// Each answer ties a new item to an earlier one, apart from an item that's numbered close by. So
// they're always stuck, often in several places, and some conflicts are long.
fn stuck_answers(item_count: Size, edit rng: Rng) -> List<Opinion> {
  var answers = List<Opinion>()
  (tie_reach, odd_reach) = (1 + rng.below(5), 2 + rng.below(item_count))
  while answers.size < item_count - 1 {
    item = answers.size + 1
    partner = item - 1 - rng.below(min(item, tie_reach))
    odd = (item - odd_reach + rng.below(2 * odd_reach + 1)).floor_mod(item_count)
    answers.push(Opinion.answer("{item}", "{partner}", "{odd}") catch _ { continue })
  }

  rng.shuffle(edit answers)
  answers
}

// Here `build` is the judge, since a tree that it returns is checked.
test "without any one of the cited statements, some tree satisfies the others" (seed: u64) {
  var rng = random.new(seed)
  item_count = 3 + rng.below(40)
  for opinions in [stuck_answers(item_count, edit rng), random_opinions(item_count, edit rng)] {
    _ = build(opinions) catch tangle {
      cited = tangle.citations.map(citation => Opinion { content: :answer(citation.statement) })
      for at in 0..cited.size { expect build(cited[..at] + cited[at + 1..]) succeeds }
    }
  }
}

test "a tree makes the model's statements, and honors a tree when it makes all of that one's" {
  for seed in 0..1000 {
    world = World.generate(seed)
    for at, opinion in world.opinions {
      :tree(tree) = opinion.content else continue
      made = Set.of(world.facts[at])
      listed = tree.statements().map(fact_of)
      expect listed.size == made.size and Set.of(listed) == made
      for other_at, other in world.opinions {
        has_items = other.items().all(item => tree.items.has(item))
        expect other.is_honored_by(tree)
          == (has_items and made.has_all(Set.of(world.facts[other_at])))
      }
    }
  }
}
