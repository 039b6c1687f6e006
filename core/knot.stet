// Narrows a stuck group to one conflict.

import ./constraint { Item, Triple }
import ./divide { Stuck }

// Part of a stuck group that's stuck too. It grows from a seed, by one item at each step.
pub data Knot { seed: Item, steps: List<Step> }

// The tie joins the new item to the seed, or to the item of an earlier step.
pub data Step { item: Item, tie: Triple }

pub fn Knot.items(self) -> List<Item> { [@seed] + @steps.map(step => step.item) }

// One bad answer can leave a whole collection stuck. This starts from the tie that closed the
// group, and only takes in what's needed to reach the odd ones.
pub fn Knot.within(stuck: Stuck) -> Knot {
  closing = stuck.ties[stuck.ties.size - 1]
  var way_back = ways_back_to(closing.first, stuck.ties)
  var knot = Knot { seed: closing.first, steps: [] }, wanted: List<Item> = [closing.second]
  while wanted.last() is some(item) {
    tie = way_back.get(item) else {
      _ = wanted.pop()
      continue
    }

    if way_back.has(tie.partner_of(item)) {
      wanted.push(tie.partner_of(item))
    } else {
      knot.steps.push(Step { item, tie })
      wanted.push(tie.odd)
      _ = way_back.swap_remove(item)
    }
  }

  knot
}

// Returns, for each other item, the first tie on the path from it to `root`.
fn ways_back_to(root: Item, ties: [Triple]) -> Map<Item, Triple> {
  var ties_of = Map<Item, List<Triple>>()
  for tie in ties {
    for item in [tie.first, tie.second] { ties_of.get_or_insert(item, []).push(tie) }
  }

  var way_back = Map<Item, Triple>(), reached: List<Item> = [root]
  while reached.pop() is some(item) {
    for tie in ties_of[item] {
      partner = tie.partner_of(item)
      if partner == root or way_back.has(partner) { continue }
      way_back[partner] = tie
      reached.push(partner)
    }
  }

  way_back
}

// When an item came into a knot. That's the index of its step, unless it's the seed.
type Arrival = Int

const seed_arrival: Arrival = -1

// Returns a part of the knot that's stuck, but wouldn't be without any one of its ties.
//
// A tie needs those on the way to its odd one, and `within` took them in depth first. So as in
// Tarjan's search, the first run of steps that needs no others is one where all need each other.
pub fn Knot.tightened(self) -> Knot {
  var arrivals = Map<Item, Arrival>()
  arrivals[@seed] = seed_arrival
  for at, step in @steps { arrivals[step.item] = at }

  // Each of these runs names an item that's still to come.
  var waiting = List<Run>()
  for now, step in @steps {
    tie = step.tie
    var run = Run(start: now, [tie.first, tie.second, tie.odd].map(item => arrivals[item]))
    while run.latest <= now {
      if run.names_one_older_item() {
        seed = if run.earliest == seed_arrival { @seed } else { @steps[run.earliest].item }
        return Knot { seed, steps: @steps[run.start..=now] }
      }

      // It needs the steps that tie its older items together, so it reaches further back.
      run = (waiting.pop() else panic("only the seed is older than the first step")).joined(run)
    }

    waiting.push(run)
  }

  panic("a knot has all of its odd ones")
}

// The steps from `start` on, and the arrivals of some of the items that their ties name.
data Run { start: Size, earliest: Arrival, second_earliest: Arrival, latest: Arrival }

fn Run.new(start: Size, take named: List<Arrival>) -> Run {
  named.sort()
  named.dedup()
  Run { start, earliest: named[0], second_earliest: named[1], latest: named[named.size - 1] }
}

// Its steps then tie all of their own items to that one, which can be a seed for them.
fn Run.names_one_older_item(self) -> Bool { @second_earliest >= @start }

fn Run.joined(self, next: Run) -> Run {
  latest = max(@latest, next.latest)
  Run(@start, [@earliest, @second_earliest, next.earliest, next.second_earliest, latest])
}
