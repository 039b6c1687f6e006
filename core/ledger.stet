// The only way for the search to give up a statement. It has to give a reason, which is checked,
// and the statements that the reason relies on are recorded as premises.

import ./constraint { Triple }
import ./cut { Cut, Layout, Rival, Side }
import ./divide { Division, Stuck }
import ./shape { Node }
import ./splits { Splits }

// What was given up, and what that relied on.
pub type Account {
  pub readonly dropped: List<Triple> = [],
  // Each has the number of statements that had been dropped before it was needed.
  pub readonly premises: Map<Triple, Size> = Map(),
}
  claim every _, since in @premises { since <= @dropped.size }
  claim every at, triple in @dropped { rule_out(@premises, at, triple) }

// No tree satisfies the triple together with the premises that were needed by then.
pub spec fn rule_out(premises: Map<Triple, Size>, time: Int, triple: Triple) -> Bool {
  every rival: Rival {
    if rival.satisfies(triple) { breaks_a_premise(rival, premises, time) }
  }
}

spec fn breaks_a_premise(rival: Rival, premises: Map<Triple, Size>, time: Int) -> Bool {
  any premise, since in premises { since <= time and not rival.satisfies(premise) }
}

spec fn Account.rules_out(self, triple: Triple) -> Bool {
  rule_out(@premises, @dropped.size, triple)
}

spec fn Account.keeps_all_of(self, earlier: Account) -> Bool {
  every triple: Triple {
    if earlier.rules_out(triple) { @rules_out(triple) }
  }
}

fn Account.add_dropped(edit self, triple: Triple) {
  proved require @rules_out(triple)
  claim @keeps_all_of(old self)

  @dropped.push(triple)
}

fn Account.add_premise(edit self, premise: Triple) {
  claim @premises.has(premise)
  claim every other, since in old @premises { @premises.get(other) == since }

  if not @premises.has(premise) { @premises[premise] = @dropped.size }
}

// Returns the cut that these ties make, and relies on them from now on.
fn Account.cut(
  edit self,
  ties: [Triple],
  layout: Layout,
  span: Node,
  left: Size,
  right: Size,
) -> Cut {
  claim @keeps_all_of(old self)
  claim every triple: Triple {
    if result.is_crossed_by(triple, layout) { @rules_out(triple) }
  }

  for at, tie in ties {
    invariant every done in ties[..at] { @premises.has(done) }

    @add_premise(tie)
  }

  Cut.of(ties, layout, span, left, right) else panic("the search's ties don't make a cut")
}

pub fn Account.into_dropped(take self) -> List<Triple> { take @dropped }

// The statement would tie together the two children of a node, or the two sides of a known split.
pub type Reason = fork(Size) | split

// Two ranges of positions, side by side, that are known to be a cut. It starts out empty.
data Fork { start: Size = 0, middle: Size = 0, end: Size = 0 }

fn Fork.is_crossed_by(self, triple: Triple, layout: Layout) -> Bool {
  first = layout.positions.get(triple.first) else return false
  second = layout.positions.get(triple.second) else return false
  odd = layout.positions.get(triple.odd) else return false
  @start <= min(first, second) < @middle <= max(first, second) < @end and @start <= odd < @end
}

pub type Ledger {
  pub readonly division: Division,
  pub readonly layout: Layout,
  pub readonly splits: Splits,
  // One for each node of the division, which is only checked when it's first given as a reason.
  forks: List<Fork> = [],
  account: Account = Account {},
}
  claim every triple: Triple {
    if @splits.cover(triple) { @account.rules_out(triple) }
  }
  claim every fork in @forks {
    every triple: Triple {
      if fork.is_crossed_by(triple, @layout) { @account.rules_out(triple) }
    }
  }

pub fn Ledger.new(take division: Division) -> Ledger {
  Ledger { layout: Layout(division.items), division, splits: Splits.new() }
}

pub fn Ledger.into_account(take self) -> Account { take @account }

// The division needs its links.
pub fn Ledger.move_to(edit self, take division: Division) {
  @layout = Layout(division.items)
  @division = division
  @forks.clear()
}

// `stuck` has to have been divisible until `refused` was added.
pub fn Ledger.learn(edit self, stuck: Stuck, refused: Triple) {
  positions = @layout.positions
  root = @division.shape.nodes[@division.shape.nodes.size - 1]
  ties = stuck.ties.filter(tie => tie != refused)
  cut = @account.cut(ties, @layout, root, positions[refused.first], positions[refused.second])
  @splits.learn(cut, @layout)
}

pub fn Ledger.give_up(edit self, triple: Triple, reason: Reason) {
  if not @accepts(triple, reason) { panic("the search dropped a statement without a reason") }
  @account.add_dropped(triple)
}

fn Ledger.accepts(edit self, triple: Triple, reason: Reason) -> Bool {
  claim if result { @account.rules_out(triple) }

  match reason {
    :split => @splits.rule_out(triple)
    :fork(node) => {
      if node >= @forks.size or @forks[node].end == 0 { @check_fork(node) }
      @forks[node].is_crossed_by(triple, @layout)
    }
  }
}

// The node's fork stays empty unless the links within its first child, and within the rest of it,
// make a cut.
fn Ledger.check_fork(edit self, node: Size) {
  @forks.grow_to(node + 1, Fork {})
  span = @division.shape.nodes[node]
  middle = @division.shape.nodes[@division.shape.children(node)[0]].end
  links = @division.links[span.start + 1..middle] + @division.links[middle + 1..span.end]
  cut = @account.cut(links.filter_map(link => link), @layout, span, span.start, middle)
  fork = Fork { start: span.start, middle, end: span.end }
  if fork.matches(cut) { @forks[node] = fork }
}

fn Fork.matches(self, cut: Cut) -> Bool {
  claim every layout: Layout {
    every triple: Triple {
      if result and @is_crossed_by(triple, layout) { cut.is_crossed_by(triple, layout) }
    }
  }

  cut.start == @start and cut.sides.size == @end - @start and every at, side in cut.sides {
    side == if @start + at < @middle { Side.left } else { :right }
  }
}
