// Numbers the items of some opinions, and puts their constraints in the order of the search.

import ./constraint { Constraint, Item, Outline, Triple }
import ./opinion { Opinion }

pub data Problem {
  // The name of each item, by its number.
  names: List<Text>,
  // Each has the index of its opinion. An item needn't be in any of them.
  constraints: List<Constraint>,
  // Every item, in the order that a result's branches follow.
  mention_order: List<Item>,
  // The opinions whose small trees have the odd one first, which their triples don't show.
  odd_first: Set<u32>,
}

pub fn Problem.of(opinions: [Opinion]) -> Problem {
  var draft = Draft.new()
  for index, opinion in opinions { draft.add_opinion(opinion, u32(index)) }
  draft.finish()
}

// Puts the most trusted constraints first, and numbers the items again as those meet them. Items
// that are in none come last, so that the search never meets them.
pub fn Problem.ranked(take self, trust_of: fn(Size) -> Int) -> Problem {
  Problem { names, constraints: unranked, mention_order, odd_first } = take self
  var constraints = unranked
  constraints.sort_with((one, other) => trust_of(one.opinion()) > trust_of(other.opinion()))

  var met = Meetings { is_met: List.filled(names.size, false) }
  for constraint in constraints {
    if constraint is :small_tree(triple) and odd_first.has(triple.opinion) { met.add(triple.odd) }
    constraint.each_item(item => met.add(item))
  }

  for item in mention_order { met.add(item) }
  var renumbered = List.filled(names.size, Item(0))
  for at, item in met.order { renumbered[item] = Item(at) }
  for edit constraint in constraints { constraint.renumber(renumbered) }

  Problem {
    names: met.order.map(item => names[item]),
    constraints,
    mention_order: mention_order.map(item => renumbered[item]),
    odd_first,
  }
}

// Items in the order that they were first met. It's quicker than a Set.
data Meetings { is_met: List<Bool>, order: List<Item> = [] }

fn Meetings.add(edit self, item: Item) {
  if not replace(edit @is_met[item], true) { @order.push(item) }
}

// A problem that's being put together. It numbers the items as they're first mentioned.
pub type Draft {
  numbers: Map<Text, Item> = Map(),
  constraints: List<Constraint> = [],
  odd_first: Set<u32> = Set(),
}

pub fn Draft.new() -> Draft { Draft {} }

// `constraint_of` is given the numbers of these names.
pub fn Draft.add(edit self, names: [Text], constraint_of: fn([Item]) -> Constraint) {
  items = names.map(name => @number_of(name))
  constraint = constraint_of(items)
  if constraint is :small_tree(triple) and triple.odd == items[0] { @odd_first.add(triple.opinion) }
  @constraints.push(constraint)
}

pub fn Draft.add_opinion(edit self, opinion: Opinion, index: u32) {
  @add(opinion.items(), items => match opinion.content {
    :tree(tree) => Constraint.of_tree(Outline.of(tree.shape, items, index))
    :answer(_) =>
      :triple(Triple { first: items[0], second: items[1], odd: items[2], opinion: index })
  })
}

// Mentions those of these items that are new, in byte order, and says nothing about them.
pub fn Draft.add_strays(edit self, names: [Text]) {
  for name in names.filter(name => not @numbers.has(name)).sorted() { _ = @number_of(name) }
}

fn Draft.number_of(edit self, name: Str) -> Item {
  @numbers.get_or_insert(name, Item(@numbers.size))
}

pub fn Draft.finish(take self) -> Problem {
  names = @numbers.keys()
  mention_order = List.filled_by(names.size, item => Item(item))
  Problem { names, constraints: take @constraints, mention_order, odd_first: take @odd_first }
}
