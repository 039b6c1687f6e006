// Chooses which statements to give up. They're taken from the most trusted down, and each is kept
// unless it conflicts with those that have been kept already.

import ./constraint { Constraint, Item, Outline, Triple }
import ./divide { Division, Group, divide }

pub data Selection { division: Division, dropped: List<Triple> }

// `ranked` has the most trusted constraint first.
pub fn sift(item_count: Size, ranked: [Constraint]) -> Selection {
  kept = Group.of(item_count, [])
  division = divide(kept) catch _ { panic("nothing ties the items yet") }
  var sieve = Sieve { kept, division }
  for constraint in ranked {
    match constraint {
      :triple(triple) => sieve.offer_triple(triple)
      :outline(outline) => sieve.offer_outline(outline)
    }
  }

  Selection { division: sieve.division, dropped: sieve.dropped }
}

type Sieve { kept: Group, division: Division, dropped: List<Triple> = [] }

fn Sieve.offer_triple(edit self, triple: Triple) {
  var trial = copy @kept
  trial.triples.push(triple)
  @division = divide(trial) catch _ { return @dropped.push(triple) }
  @kept = trial
}

// Every one of the tree's statements is offered. A few would imply the rest, but if one of those
// few were dropped, what it implied could then lose to a less trusted statement.
fn Sieve.offer_outline(edit self, outline: Outline) {
  var done = Set<Item>()
  for leaf in outline.leaves {
    done.add(leaf.item)
    outline
      .restricted(item => done.has(item))
      .each_triple_with(leaf.item, triple => @offer_triple(triple))
  }
}
