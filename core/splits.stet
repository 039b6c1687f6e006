// Remembers what conflicts have shown, so that a like one is refused without a search.
//
// If one more statement leaves a group stuck, then the kept ones already tie that group into just
// two sides. No statement within the group can ever tie one side to the other.

import graph { UnionFind }
import ./constraint { Triple }
import ./divide { Stuck }

// Which side an item is on, if either, with a bit for each of 64 splits.
data Sides { left: u64 = 0, right: u64 = 0 }

pub type Splits { sides_of: List<List<Sides>>, count: Size = 0 }

pub fn Splits.new(item_count: Size) -> Splits {
  Splits { sides_of: List.filled(item_count, List<Sides>()) }
}

// `stuck` has to have been divisible until `refused` was added.
pub fn Splits.learn(edit self, stuck: Stuck, refused: Triple) {
  word = @count / 64
  bit = u64(1) << (@count % 64)
  @count += 1
  for edit sides in @sides_of { sides.grow_to(word + 1, Sides {}) }

  var sets = UnionFind.new()
  for tie in stuck.ties {
    if tie != refused { _ = sets.union(tie.first, tie.second) }
  }

  left = sets.find(refused.first)
  for tie in stuck.ties {
    for item in [tie.first, tie.second] {
      edit sides = @sides_of[item][word]
      if sets.find(item) == left { sides.left |= bit } else { sides.right |= bit }
    }
  }
}

pub fn Splits.rule_out(self, triple: Triple) -> Bool {
  for word, first in @sides_of[triple.first] {
    second = @sides_of[triple.second][word]
    odd = @sides_of[triple.odd][word]
    across = (first.left & second.right) | (first.right & second.left)
    if across & (odd.left | odd.right) != 0 { return true }
  }

  false
}
