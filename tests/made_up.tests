// Makes up opinions at random.

import closeness { Opinion, Statement }
import random { Rng }
import /test/helpers/samples { random_tree }

// Answers and trees of any size, with up to three trusts. Some are repeated.
pub fn random_opinions(item_count: Size, edit rng: Rng) -> List<Opinion> {
  var names = List.filled_by(item_count, item => "{item}"), opinions = List<Opinion>()
  (trust_count, tree_share) = (1 + rng.below(3), rng.below(5))
  for at in 0..1 + rng.below(3 * item_count) {
    rng.shuffle(edit names)
    content = if at > 0 and rng.below(6) == 0 {
      opinions[rng.below(at)].content
    } else if rng.below(4) < tree_share {
      Opinion.tree(random_tree(names[rng.below(item_count)..], edit rng)).content
    } else {
      Opinion.answer(names[0], names[1], names[2]).content
    }

    opinions.push(Opinion { content, author: "person {at}", trust: rng.below(trust_count) - 1 })
  }

  opinions
}

pub fn statements_of(opinion: Opinion) -> List<Statement> {
  match opinion.content {
    :tree(tree) => tree.statements()
    :answer(answer) => [answer]
  }
}
