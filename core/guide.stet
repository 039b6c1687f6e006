// A tree that the sieve is to follow, by keeping all that it satisfies.

import ./ancestry { Ancestry }
import ./constraint { Constraint, Item, Outline, Triple }
import ./cut { Layout }
import ./divide { Division }

pub type Guide { layout: Layout, ancestry: Ancestry }

pub fn Guide.new(division: Division) -> Guide {
  Guide { layout: Layout(division.items), ancestry: Ancestry(division.shape) }
}

pub fn Guide.satisfies(self, triple: Triple) -> Bool {
  positions = @layout.positions
  @ancestry.common_ancestor(positions[triple.first], positions[triple.second])
    < @ancestry.common_ancestor(positions[triple.first], positions[triple.odd])
}

// Returns some items without which the guide satisfies all of a tree. They're the items of broken
// statements that share none, so there are at most three times as many as there have to be.
pub fn Guide.disputed_in(self, outline: Outline) -> Set<Item> {
  var disputed = Set<Item>(), rest = copy outline
  for leaf in outline.leaves {
    broken = @broken_with_odd(rest, leaf.item) else continue
    disputed.extend([broken.first, broken.second, broken.odd])
    rest = rest.restricted(item => not disputed.has(item))
  }

  disputed
}

fn Guide.broken_with_odd(self, outline: Outline, item: Item) -> Triple? {
  odd = try outline.leaves.find_where(leaf => leaf.item == item)
  for offshoot in outline.offshoots(odd) {
    for second in offshoot.start + 1..offshoot.end {
      triple = outline.triple(offshoot.start, second, odd)
      if not @satisfies(triple) { return triple }
    }
  }

  none
}

// Returns a few constraints that imply all that the guide satisfies of a tree. With one odd item,
// those statements divide the others into sets, and each item only needs one tie to its set.
pub fn Guide.satisfied_of(self, outline: Outline, disputed: Set<Item>) -> List<Constraint> {
  var satisfied: List<Constraint> = [outline.without(disputed)]
  last_item = outline.leaves.map(leaf => leaf.item).max() else return satisfied
  var as_odd = List<Item?>.filled(Size(last_item) + 1, none), as_second = copy as_odd
  outline.put_back(disputed, (present, next) => {
    present.each_triple_with(next, triple => {
      edit latest = if triple.odd == next { as_second[triple.second] } else { as_odd[triple.odd] }
      if latest != next and @satisfies(triple) {
        latest = next
        satisfied.push(:triple(triple))
      }
    })
  })

  satisfied
}
