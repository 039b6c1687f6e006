// Chooses which statements to give up. They're taken from the most trusted down, and each is kept
// unless it conflicts with those that have been kept already. The rest of this file is about
// getting that answer without a search for each statement.
//
// Which statements a tree loses depends on the sieve's exact state when that tree is offered. So a
// less trusted constraint must leave no trace there: not in the items' numbers, in how many items
// there are, or in where an accepted batch ends. That state also differs between an answer and a
// small tree. An answer is passed over if it's implied or plainly impossible, but a small tree
// always goes in a batch, and is kept or refuses the batch.

import graph { UnionFind }
import ./ancestry { Ancestry }
import ./constraint { Constraint, Item, Outline, Triple }
import ./divide { Division, Group, Stuck, divide }
import ./guide { Guide }
import ./knot { Knot }
import ./ledger { Ledger, Reason }
import ./shape { Shape }

pub data Selection {
  ledger: Ledger,
  // The items that were set aside from each larger tree, in the order that they were put back.
  disputed_by_opinion: Map<Size, List<Item>>,
}

// `ranked` has the most trusted constraint first, and numbers the items as it meets them.
pub fn sift(take ranked: List<Constraint>) -> Selection {
  // After the last tree that could lose either of two statements, the sieve's state has no say.
  for edit constraint in reverse ranked {
    if constraint is :outline(outline) and not outline.is_flat() { break }

    constraint.treat_as_answer()
  }

  var sieve = Sieve.new()
  sieve.offer_all(ranked, ranked.size)
  sieve.into_selection()
}

// Accepted constraints. Trees stay as they came, in order, while triples are sorted and thinned.
pub data Kept {
  // The items count up from 0, only as far as these constraints need.
  item_count: Size = 0,
  trees: List<Constraint> = [],
  triples: List<Triple> = [],
}

// Returns the group of all that would be kept, with the trees first.
fn Kept.group_with(self, added: Kept) -> Group {
  var group = Group(added.item_count)
  for tree in @trees { group.add(tree) }
  for tree in added.trees { group.add(tree) }
  group.add_triples(@triples)
  group.add_triples(added.triples)
  group
}

fn Kept.add(edit self, take added: Kept) {
  Kept { item_count, trees, triples } = take added
  @item_count = item_count
  @trees.append(trees)
  @triples.append(triples)
}

pub type Sieve {
  pub readonly kept: Kept = Kept {},
  // Its division is the one that `divide` gives for what's kept.
  pub readonly ledger: Ledger,
  // This is for that division's shape.
  ancestry: Ancestry,
  disputed_by_opinion: Map<Size, Set<Item>> = Map(),
  size_after_thinning: Size = 0,
}

pub fn Sieve.new() -> Sieve {
  shape = Shape.new()
  Sieve { ancestry: Ancestry(shape), ledger: Ledger(Division { shape }) }
}

pub fn Sieve.into_selection(take self) -> Selection {
  disputed = @disputed_by_opinion.map((opinion, items) => (opinion, items.keys()))
  Selection { ledger: take @ledger, disputed_by_opinion: Map.of_pairs(disputed) }
}

// Keeps all of a batch but for what's plainly impossible, or else takes none of it and returns
// false.
pub fn Sieve.settle_without_choice(edit self, batch: [Constraint]) -> Bool {
  if batch.all(constraint => constraint is :triple(triple) and @verdict(triple) != :unknown) {
    @offer_all(batch, 1)
    return true
  }

  @try_to_keep(batch) is none
}

// Keeps all that a guide satisfies of some constraints, and then offers the rest in order. The
// guide has to satisfy what's kept already.
pub fn Sieve.follow(edit self, guide: Guide, constraints: [Constraint]) {
  @keep_satisfied(guide, constraints)
  @offer_broken(guide, constraints)
}

// A sieve that's halfway through following a guide. It has kept all that the guide satisfies, and
// hasn't yet been offered the rest.
pub type Halfway { pub readonly sieve: Sieve, guide: Guide, constraints: [Constraint] }

pub fn Halfway.new(take sieve: Sieve, take guide: Guide, constraints: [Constraint]) -> Halfway {
  sieve.keep_satisfied(guide, constraints)
  Halfway { sieve, guide, constraints }
}

pub fn Halfway.finish(take self) -> Sieve {
  @sieve.offer_broken(@guide, @constraints)
  take @sieve
}

fn Sieve.keep_satisfied(edit self, guide: Guide, constraints: [Constraint]) {
  var satisfied = List<Constraint>()
  for constraint in constraints {
    match constraint {
      :triple(triple) | :small_tree(triple) => if guide.satisfies(triple) {
        satisfied.push(constraint)
      }
      :outline(outline) => {
        disputed = guide.disputed_in(outline)
        satisfied.append(guide.satisfied_of(outline, disputed))
        @disputed_by_opinion[outline.opinion] = disputed
      }
    }
  }

  if @try_to_keep(satisfied) is not none { panic("what one tree satisfies has no conflict") }
}

fn Sieve.offer_broken(edit self, guide: Guide, constraints: [Constraint]) {
  for constraint in constraints {
    match constraint {
      :triple(triple) | :small_tree(triple) => if not guide.satisfies(triple) {
        @offer_all([constraint], 1)
      }
      :outline(outline) => @offer_in_pieces(outline, triple => guide.satisfies(triple))
    }
  }
}

// One search can accept a whole batch. Batches grow while that works, and shrink to find a
// conflict.
pub fn Sieve.offer_all(edit self, constraints: [Constraint], first_batch_size: Size) {
  var at = 0, batch_size = first_batch_size
  while at < constraints.size {
    if constraints[at] is :triple(triple) and @settle_without_search(triple) {
      at += 1
      continue
    }

    batch = constraints[at..].first_items(batch_size)
    if @try_to_keep(batch) is some(refusal) {
      if batch is [culprit] {
        @give_way(culprit, refusal)
        at += 1
      }

      // This is a power of two, so that it doesn't depend on how many constraints are left.
      batch_size = 1 << ((batch.size - 1) / 2).bit_width()
    } else {
      at += batch.size
      batch_size = batch.size * 2
    }
  }
}

// Why a batch can't be kept: one of its statements is plainly impossible, or a search got stuck.
type Refusal = impossible(Triple, Reason) | stuck(Stuck)

// Returns the statements in the conflict, or at least those that the batch brought to it.
fn Refusal.suspects(self) -> List<Triple> {
  match self {
    :impossible(triple, _) => [triple]
    :stuck(stuck) => Knot.within(stuck).steps.map(step => step.tie)
  }
}

// Gives up what has to go of a constraint that was refused by itself.
fn Sieve.give_way(edit self, constraint: Constraint, refusal: Refusal) {
  match constraint {
    :triple(triple) | :small_tree(triple) => match refusal {
      :impossible(_, reason) => @ledger.give_up(triple, reason)
      :stuck(stuck) => {
        @ledger.learn(stuck, triple)
        @ledger.give_up(triple, :split)
      }
    }
    :outline(outline) => {
      @disputed_by_opinion[outline.opinion] = @keep_undisputed(outline)
      @offer_in_pieces(outline, _ => false)
    }
  }
}

// What the kept statements say about another one, as far as can be seen without a search.
type Verdict = implied | fits | impossible(Reason) | unknown

// If `divide` gives a node just two children, then every tree that satisfies the kept statements
// divides those items in the same way.
fn Sieve.verdict(self, triple: Triple) -> Verdict {
  shape = @ledger.division.shape
  positions = @ledger.layout.positions
  first = positions.get(triple.first) else return :unknown
  second = positions.get(triple.second) else return :unknown
  odd = positions.get(triple.odd) else return :unknown
  node = @ancestry.common_ancestor(first, second)
  pair = shape.nodes[node]
  if not pair.covers(odd) {
    return if shape.nodes[@ancestry.common_ancestor(first, odd)].child_count == 2 {
      :implied
    } else {
      :fits
    }
  }

  if pair.child_count == 2 { return :impossible(:fork(node)) }
  if @ledger.splits.rule_out(triple) { :impossible(:split) } else { :unknown }
}

fn Sieve.settle_without_search(edit self, triple: Triple) -> Bool {
  match @verdict(triple) {
    :implied => {}
    :fits => @kept.triples.push(triple)
    :impossible(reason) => @ledger.give_up(triple, reason)
    :unknown => return false
  }

  true
}

// Drops the triples that are plainly impossible and keeps the rest, or else takes none of the
// batch.
fn Sieve.try_to_keep(edit self, batch: [Constraint]) -> Refusal? {
  @thin_if_grown()
  var added = Kept { item_count: @kept.item_count }
  var impossible = List<(Triple, Reason)>(), needs_search = false
  for constraint in batch {
    added.item_count = max(added.item_count, constraint.item_count())
    match constraint {
      :outline(_) => {
        added.trees.push(constraint)
        needs_search = true
      }
      :small_tree(triple) => {
        added.trees.push(constraint)
        match @verdict(triple) {
          :implied | :fits => {}
          :impossible(reason) => return :impossible(triple, reason)
          :unknown => needs_search = true
        }
      }
      :triple(triple) => match @verdict(triple) {
        :implied => {}
        :impossible(reason) => impossible.push((triple, reason))
        :fits => added.triples.push(triple)
        :unknown => {
          added.triples.push(triple)
          needs_search = true
        }
      }
    }
  }

  added.triples = @thinned(replace(edit added.triples, []))
  var division: Division? = none
  if needs_search {
    trial = @kept.group_with(added)
    division = divide(trial, with_links: true) catch stuck { return :stuck(stuck) }
  }

  // These were ruled out by the old division, which owes nothing to the rest of the batch.
  for (triple, reason) in impossible { @ledger.give_up(triple, reason) }
  if take division is some(found) {
    @ancestry = Ancestry(found.shape)
    @ledger.move_to(found)
  }

  @kept.add(added)
  none
}

fn Sieve.thin_if_grown(edit self) {
  if @kept.triples.size <= @size_after_thinning * 5 / 4 { return }
  @kept.triples = @thinned(replace(edit @kept.triples, []))
  @size_after_thinning = @kept.triples.size
}

// Leaves out statements that follow from others with the same odd one, to speed up searches. If a
// is tied to b, and b to c, apart from some item, then so is a to c.
fn Sieve.thinned(self, take triples: List<Triple>) -> List<Triple> {
  triples.sort_by_int(triple => triple.odd)
  var needed = List<Triple>()
  for same_odd in triples.chunks_by(triple => triple.odd) {
    var sets = UnionFind.new(), slots = Map<Item, Size>()
    for at, triple in same_odd {
      if at > 0 and @are_alike(same_odd[at - 1], triple) { continue }
      first = Size(slots.get_or_insert(triple.first, slots.size))
      second = Size(slots.get_or_insert(triple.second, slots.size))
      if sets.union(first, second) { needed.push(triple) }
    }
  }

  needed
}

// Whether two statements of a tree only differ in their second items, and the undisputed part of
// that tree, which is kept, ties those together. Each then follows from the other.
fn Sieve.are_alike(self, one: Triple, other: Triple) -> Bool {
  if one != Triple { ..other, second: one.second } { return false }
  disputed = @disputed_by_opinion[one.opinion]
  not [one.second, other.second, one.odd].any(item => disputed.has(item))
}

// Offers every statement of a tree that can't be kept whole. A few would imply the rest, but if one
// of those few were dropped, what it implied could then lose to a less trusted statement.
fn Sieve.offer_in_pieces(edit self, outline: Outline, is_kept: fn(Triple) -> Bool) {
  // allow(may-not-terminate): the pieces are all triples, so this goes one level deep.
  outline.put_back(copy @disputed_by_opinion[outline.opinion], (present, next) => {
    var triples = List<Constraint>()

    // They only have to be listed from the first that needs a search.
    present.each_triple_with(next, triple => {
      if is_kept(triple) { return }
      if not triples.is_empty() or not @settle_without_search(triple) {
        triples.push(:triple(triple))
      }
    })

    @offer_all(triples, 1)
  })
}

// Keeps the tree without its disputed items, and returns those. There are often only a few, and
// then most of the tree's statements never have to be listed.
fn Sieve.keep_undisputed(edit self, outline: Outline) -> Set<Item> {
  var disputed = Set<Item>()
  while @try_to_keep([outline.without(disputed)]) is some(refusal) {
    // What was kept before has no conflict, so some of the ties are always this tree's.
    for tie in refusal.suspects() {
      if tie.opinion == outline.opinion { disputed.extend([tie.first, tie.second, tie.odd]) }
    }
  }

  // That also sets aside innocent items, so each gets a chance to return.
  for item in disputed.keys() {
    _ = disputed.swap_remove(item)
    if @try_to_keep([outline.without(disputed)]) is none {
      // It's part of the one that was just kept.
      _ = @kept.trees.remove(@kept.trees.size - 2)
    } else {
      disputed.add(item)
    }
  }

  disputed
}
