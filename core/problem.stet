// Numbers the items of some opinions, and puts their constraints in the order of the search.

import ./constraint { Constraint, Item, Outline, Triple }
import ./opinion { Opinion }

pub data Problem {
  // The name of each item, by its number.
  names: List<Text>,
  // Each has the index of its opinion. An item needn't be in any of them.
  constraints: List<Constraint>,
  // Every item, in the order that a result's branches follow.
  mention_order: List<Item>,
}

pub fn Problem.of(opinions: [Opinion]) -> Problem {
  var draft = Draft.new()
  for index, opinion in opinions { draft.add_opinion(opinion, u32(index)) }
  draft.finish()
}

// Puts the most trusted constraints first, and numbers the items again as those meet them. Items
// that are in none come last, so that the search never meets them.
pub fn Problem.ranked(take self, trust_of: fn(Size) -> Int) -> Problem {
  Problem { names, constraints: unranked, mention_order } = take self
  var constraints = unranked
  constraints.sort_with((one, other) => trust_of(one.opinion()) > trust_of(other.opinion()))

  var met = List<Item>(), is_met = List.filled(names.size, false)
  for constraint in constraints {
    constraint.each_item(item => if not replace(edit is_met[item], true) { met.push(item) })
  }

  met.append(mention_order.filter(item => not is_met[item]))
  var renumbered = List.filled(names.size, Item(0))
  for at, item in met { renumbered[item] = Item(at) }
  for edit constraint in constraints { constraint.renumber(renumbered) }

  Problem {
    names: met.map(item => names[item]),
    constraints,
    mention_order: mention_order.map(item => renumbered[item]),
  }
}

// A problem that's being put together. It numbers the items as they're first mentioned.
pub type Draft { numbers: Map<Text, Item> = Map(), constraints: List<Constraint> = [] }

pub fn Draft.new() -> Draft { Draft {} }

// `constraint_of` is given the numbers of these names.
pub fn Draft.add(edit self, names: [Text], constraint_of: fn([Item]) -> Constraint) {
  items = names.map(name => @number_of(name))
  @constraints.push(constraint_of(items))
}

pub fn Draft.add_opinion(edit self, opinion: Opinion, index: u32) {
  @add(opinion.items(), items => match opinion.content {
    :tree(tree) => Constraint.of_tree(Outline.of(tree.shape, items, index))
    :answer(_) =>
      :triple(Triple { first: items[0], second: items[1], odd: items[2], opinion: index })
  })
}

// Mentions those of these items that are new, in byte order, and says nothing about them.
pub fn Draft.add_strays(edit self, names: [Text]) {
  for name in names.filter(name => not @numbers.has(name)).sorted() { _ = @number_of(name) }
}

fn Draft.number_of(edit self, name: Str) -> Item {
  @numbers.get_or_insert(name, Item(@numbers.size))
}

pub fn Draft.finish(take self) -> Problem {
  names = @numbers.keys()
  mention_order = List.filled_by(names.size, item => Item(item))
  Problem { names, constraints: take @constraints, mention_order }
}
