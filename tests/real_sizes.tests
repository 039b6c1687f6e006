import closeness { build_dropping_conflicts }
import random { Rng }
import ./study { Sketch, Study, Trio, trio_of }

fn broken_by(result: Sketch, said: Sketch) -> List<Trio> {
  var broken = List<Trio>()
  for at, first in said.items {
    for second in said.items[at + 1..] {
      if said.shared[first][second] == 1 { continue }  // Only the whole tree has both.
      for odd in said.items {
        if said.shows(first, second, odd) and not result.shows(first, second, odd) {
          broken.push(Trio { first, second, odd })
        }
      }
    }
  }

  broken
}

// The whole report is compared, and a few of each opinion's losses are judged.
fn check_study(study: Study, edit rng: Rng) {
  opinions = study.opinions
  compromise = build_dropping_conflicts(opinions)
  result = Sketch.read("{compromise.tree}", study.item_count)
  dropped = compromise.dropped.list()
  expect Set.of(result.items) == Set.of(study.sketches.flat_map(sketch => sketch.items))
  expect dropped.size > 0 and dropped.size == compromise.dropped.count()
  expect dropped.map(citation => (-opinions[citation.opinion].trust, citation.opinion)).is_sorted()
  expect dropped.all(citation => citation.author == opinions[citation.opinion].author)

  var reported = List.filled(opinions.size, List<Trio>())
  for citation in dropped { reported[citation.opinion].push(trio_of(citation.statement)) }
  expect compromise.dropped.count_by_opinion == reported.map(trios => Size(trios.size))
  for at, said in study.sketches {
    broken = broken_by(result, said)
    expect reported[at].size == broken.size and Set.of(reported[at]) == Set.of(broken)
    for _ in 0..min(broken.size, 5) {
      expect not study.could_have_kept(result, at, broken[rng.below(broken.size)])
    }
  }
}

test "card sorts in wide piles lose just what they must" {
  set_time_limit(120s)
  (items, people) = each((60, 20), (60, 40), (90, 18), (150, 8), (300, 4))
  guesses = each(0, 30)
  var rng = random.new(u64(items + people + guesses))
  var study = Study.of_card_sorts(items, people, edit rng)
  study.add_guesses(guesses, edit rng)
  check_study(study, edit rng)
}

test "overlapping trees with a few misplaced items lose just what they must" {
  set_time_limit(120s)
  (items, people) = each((50, 3), (50, 24), (80, 18), (120, 8), (200, 5))
  guesses = each(0, 30)
  var rng = random.new(u64(items + people + guesses))
  var study = Study.of_overlapping_trees(items, people, edit rng)
  study.add_guesses(guesses, edit rng)
  check_study(study, edit rng)
}

test "hundreds of answers of mixed trust lose just what they must" {
  set_time_limit(120s)
  item_count = each(8, 20, 60)
  var rng = random.new(u64(item_count)), study = Study { item_count }
  study.add_guesses(500, edit rng)
  check_study(study, edit rng)
}

// `stet test --for 5m` tries new seeds.
test "any mix of trees and answers loses just what it must" (seed: u64, is_card_sort: Bool) {
  var rng = random.new(seed)
  (items, people) = (20 + rng.below(10), 2 + rng.below(6))
  var study = if is_card_sort {
    Study.of_card_sorts(items, people, edit rng)
  } else {
    Study.of_overlapping_trees(items, people, edit rng)
  }

  study.add_guesses(40, edit rng)
  check_study(study, edit rng)
}

test "the judge sees a statement that was given up for nothing, or for a weaker one" {
  var rng = random.new(1), study = Study { item_count: 3 }
  study.add_guesses(2, edit rng)
  study.sketches = ["((0, 1), 2)", "((1, 2), 0)"].map(text => Sketch.read(text, 3))
  lost = Trio { first: 1, second: 2, odd: 0 }
  margin = each(-1, 0, 1)
  study.opinions[1].trust = study.opinions[0].trust + margin
  expect study.could_have_kept(Sketch.read("(0, 1, 2)", 3), 1, lost)
  expect study.could_have_kept(study.sketches[0], 1, lost) == (margin > 0)
}
