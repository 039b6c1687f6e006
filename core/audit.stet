// Checks that the statements which the search dropped are exactly those that its tree breaks.

import ./constraint { Item, Triple }
import ./dropped { Dropped, times_cited }
import ./losses { Overlay, Trio }
import ./opinion { Opinion }
import ./statement { Statement }
import ./tree { Tree }

// `numbers` has the search's number for each of the tree's items. Nothing is taken on trust, so
// those and the disputed items only say where to look. A tree that has no list of disputed items,
// such as one of three items, is disputed in full.
pub fn is_exact(
  dropped: Dropped,
  tree: Tree,
  opinions: [Opinion],
  numbers: [Item],
  disputed_by_opinion: Map<Size, List<Item>>,
) -> Bool {
  claim if result {
    every at, opinion in opinions {
      has_losses(dropped.triples, dropped.names, at, opinion, tree)
    }
  }

  for at, opinion in opinions {
    report = Report {
      opinion: at,
      triples: dropped.run_of(at, opinions) else return false,
      names: dropped.names,
    }

    if report.triples.is_empty() {
      if not opinion.is_honored_by(tree) { return false }
      continue
    }

    match opinion.content {
      :answer(answer) => if not report.is_exact_for_answer(answer, tree) { return false }
      :tree(partial) => {
        places = tree.places_of(partial) else return false
        items = places.map(place => numbers[place])
        disputed = disputed_by_opinion.get(at) else items
        if not report.is_exact_for_tree(partial, tree, items, disputed) { return false }
      }
    }
  }

  true
}

// The triples cite each of an opinion's broken statements once, and nothing else of that opinion.
pub spec fn has_losses(
  triples: [Triple],
  names: [Text],
  at: Int,
  opinion: Opinion,
  tree: Tree,
) -> Bool {
  every statement: Statement {
    times_cited(triples, names, at, statement)
      == Int(opinion.makes(statement) and not tree.shows(statement))
  }
}

// What one opinion is said to have lost.
data Report { opinion: Size, triples: [Triple], names: [Text] }

spec fn Report.count_in_first(self, count: Int, statement: Statement) -> Int {
  require 0 <= count <= @triples.size

  times_cited(@triples[..count], @names, @opinion, statement)
}

fn Report.is_exact_for_answer(self, answer: Statement, tree: Tree) -> Bool {
  claim if result {
    every statement: Statement {
      times_cited(@triples, @names, @opinion, statement)
        == Int(statement == answer and not tree.shows(statement))
    }
  }

  [triple] = @triples else return false
  if [triple.first, triple.second, triple.odd].any(item => item >= @names.size) { return false }
  triple.opinion == @opinion
    and triple.citation(@names, "").statement == answer
    and not tree.satisfies(answer)
}

// Nothing may be broken among the undisputed items. Each disputed one then joins them, and its
// losses have to be the next in the report. `items` has the number of each of the partial's leaves.
fn Report.is_exact_for_tree(
  self,
  partial: Tree,
  tree: Tree,
  items: [Item],
  disputed: [Item],
) -> Bool {
  claim if result {
    every statement: Statement {
      times_cited(@triples, @names, @opinion, statement)
        == Int(partial.shows(statement) and not tree.shows(statement))
    }
  }

  if items.map(item => @names[item]) != partial.items { return false }
  places = tree.places_of(partial) else return false
  overlay = Overlay { whole: tree.shape, partial: partial.shape, places }
  set_aside = Set.of(disputed)
  var is_present = items.map(item => not set_aside.has(item)), matched: Size = 0
  if not overlay.loses_nothing(is_present) { return false }
  for item in disputed {
    invariant matched <= @triples.size and is_present.size == items.size
    invariant every statement: Statement {
      @count_in_first(matched, statement) == Int(
        trio_in(partial, statement) is some(trio)
          and overlay.loses(trio)
          and trio.is_among(is_present)
      )
    }

    subject = items.find(item) else return false
    if is_present[subject] { return false }
    is_present[subject] = true
    losses = overlay.losses_with(subject, is_present)
    if not @has_at(matched, losses, partial, items) { return false }
    matched += losses.size
  }

  matched == @triples.size and not is_present.has(false)
}

spec fn trio_in(partial: Tree, statement: Statement) -> Trio? {
  first = try partial.positions.get(statement.first)
  second = try partial.positions.get(statement.second)
  Trio(first, second, try partial.positions.get(statement.odd))
}

// Whether the report has these losses, in order, from `start` on.
fn Report.has_at(self, start: Size, losses: [Trio], partial: Tree, items: [Item]) -> Bool {
  proved require start <= @triples.size and items.size == partial.items.size
  proved require every leaf, item in items { @names.get(item) == partial.items[leaf] }
  proved require every loss in losses { loss.first < loss.second }
  claim if result {
    start + losses.size <= @triples.size and every statement: Statement {
      @count_in_first(start + losses.size, statement)
        == @count_in_first(start, statement)
          + if trio_in(partial, statement) is some(trio) { losses.count_of(trio) } else { 0 }
    }
  }

  if losses.size > @triples.size - start { return false }
  for at, loss in losses {
    invariant every statement: Statement {
      @count_in_first(start + at, statement)
        == @count_in_first(start, statement)
          + if trio_in(partial, statement) is some(trio) { losses[..at].count_of(trio) } else { 0 }
    }

    triple = @triples[start + at]
    (first, second) = (items[loss.first], items[loss.second])
    has_pair = (triple.first == first and triple.second == second)
      or (triple.first == second and triple.second == first)
    if not has_pair or triple.odd != items[loss.odd] or triple.opinion != @opinion { return false }
  }

  true
}
