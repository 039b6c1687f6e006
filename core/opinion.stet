// What people have said about the items, and what it takes for a tree to honor it.

import ./statement { RepeatedItem, Statement }
import ./tree { Tree }

pub type Content = tree(Tree) | answer(Statement)

// The author is only used in reports. A higher trust wins when conflicts are dropped.
pub data Opinion { content: Content, author: Text = "", trust: Int = 0 }

// Someone organized some of the items into this tree.
pub fn Opinion.tree(take tree: Tree, author: Str = "", trust: Int = 0) -> Opinion {
  claim result.author == author and result.trust == trust
  claim result.content is :tree(kept) and identical(kept, old tree)

  Opinion { content: :tree(tree), author, trust }
}

// Someone said that, of these three items, the last is the odd one out.
pub fn Opinion.answer(
  first: Str,
  second: Str,
  odd: Str,
  author: Str = "",
  trust: Int = 0,
) -> Opinion fails RepeatedItem {
  claim fails == (first == second or first == odd or second == odd)
  claim if succeeds { result.author == author and result.trust == trust }
  claim if succeeds {
    every statement: Statement {
      result.makes(statement) == statement.says(first, second, odd)
    }
  }

  Opinion { content: :answer(Statement(first, second, odd)), author, trust }
}

pub fn Opinion.items(self) -> List<Text> {
  match @content {
    :tree(tree) => tree.items
    :answer(answer) => [answer.first, answer.second, answer.odd]
  }
}

pub spec fn Opinion.mentions(self, item: Text) -> Bool {
  match @content {
    :tree(tree) => tree.items.has(item)
    :answer(answer) => answer.mentions(item)
  }
}

// An answer makes one statement, and a partial tree makes all those that it satisfies.
pub spec fn Opinion.makes(self, statement: Statement) -> Bool {
  match @content {
    :tree(tree) => tree.shows(statement)
    :answer(answer) => answer == statement
  }
}

pub spec fn Opinion.holds_in(self, tree: Tree) -> Bool {
  every statement: Statement {
    if @makes(statement) { tree.shows(statement) }
  }
}

pub spec fn Opinion.holds_without(self, leave_out: [Str], tree: Tree) -> Bool {
  every statement: Statement {
    if @makes(statement) and statement.avoids(leave_out) { tree.shows(statement) }
  }
}

// Whether the tree has all of this opinion's items, and satisfies all of its statements.
pub fn Opinion.is_honored_by(self, tree: Tree) -> Bool {
  claim if result { @holds_in(tree) }

  match @content {
    :tree(partial) => tree.honors(partial)
    :answer(answer) => tree.satisfies(answer)
  }
}

internal fn Opinion.is_skipped(self, left_out: Set<Text>) -> Bool {
  @content is :answer(answer) and answer.names_any(left_out)
}

// A skipped answer becomes a flat group of its other items, which says nothing but loses none.
internal fn Opinion.without(self, left_out: Set<Text>) -> Opinion {
  claim result.author == @author and result.trust == @trust
  claim every item: Text {
    result.mentions(item) == (@mentions(item) and not left_out.has(item))
  }

  claim every statement: Statement {
    result.makes(statement) == (@makes(statement) and not statement.names_any(left_out))
  }

  match @content {
    :tree(tree) => Opinion.tree(tree.without(left_out), @author, @trust)
    :answer(_) if @is_skipped(left_out) =>
      Opinion.tree(Tree.flat(@items().filter(item => not left_out.has(item))), @author, @trust)
    :answer(_) => self
  }
}

// Whether one opinion takes precedence over another. With equal trust, the earlier one does.
pub fn outranks(opinions: [Opinion], one: Size, other: Size) -> Bool {
  opinions.get(one) is some(winner)
    and opinions.get(other) is some(loser)
    and (winner.trust > loser.trust or (winner.trust == loser.trust and one < other))
}

// Which equally trusted opinions a statement may lose to.
pub type Peers = earlier | earlier_or_later

// Whatever `tree` satisfies of one opinion, of more trusted ones and of those peers, the rival
// satisfies too. It's free to break all the others.
pub spec fn keeps_what_outranks(
  rival: Tree,
  tree: Tree,
  opinions: [Opinion],
  at: Int,
  peers: Peers,
) -> Bool {
  every other_at, other in opinions {
    if opinions.get(at) is some(own)
        and (other.trust > own.trust
          or (other.trust == own.trust and (peers == :earlier_or_later or other_at <= at))) {
      every statement: Statement {
        if other.makes(statement) and tree.shows(statement) { rival.shows(statement) }
      }
    }
  }
}

// Giving up everything that ranks lower wouldn't have saved this statement of one opinion.
pub spec fn is_forced_out(
  statement: Statement,
  tree: Tree,
  opinions: [Opinion],
  at: Int,
  peers: Peers,
) -> Bool {
  every rival: Tree {
    if keeps_what_outranks(rival, tree, opinions, at, peers) { not rival.shows(statement) }
  }
}

// The tree has each item that's mentioned exactly once, and no others.
pub spec fn has_each_item_once(tree: Tree, opinions: [Opinion]) -> Bool {
  every item: Text {
    tree.items.count_of(item)
      == if any opinion in opinions { opinion.mentions(item) } { 1 } else { 0 }
  }
}

// The same, but it has none of the items that are left out.
pub spec fn has_each_other_item_once(tree: Tree, opinions: [Opinion], leave_out: [Str]) -> Bool {
  every item: Text {
    tree.items.count_of(item)
      == Int(not leave_out.has(item) and any opinion in opinions { opinion.mentions(item) })
  }
}

internal fn has_right_items(tree: Tree, opinions: [Opinion]) -> Bool {
  claim if result { has_each_item_once(tree, opinions) }

  var mentioned = Set<Text>()
  for at, opinion in opinions {
    invariant every item: Text {
      mentioned.has(item) == any earlier in opinions[..at] { earlier.mentions(item) }
    }

    mentioned.extend(opinion.items())
  }

  prove every item: Text { tree.items.count_of(item) <= 1 }
  mentioned.all(item => tree.has(item)) and tree.items.all(item => mentioned.has(item))
}

// A statement, with the index and the author of the opinion that made it.
pub data Citation { statement: Statement, opinion: Size, author: Text }

Citation is Shown {
  fn text(self) -> Text {
    if @author.is_empty() { "opinion {@opinion}: {@statement}" } else { "{@author}: {@statement}" }
  }
}

pub spec fn Citation.is_from(self, opinions: [Opinion]) -> Bool {
  opinions.get(@opinion) is some(opinion)
    and opinion.author == @author
    and opinion.makes(@statement)
}

internal fn Citation.is_accurate(self, opinions: [Opinion]) -> Bool {
  claim result == @is_from(opinions)

  opinion = opinions.get(@opinion) else return false
  opinion.author == @author and match opinion.content {
    :tree(tree) => tree.satisfies(@statement)
    :answer(answer) => answer == @statement
  }
}
