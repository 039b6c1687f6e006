// What both ways of dropping conflicts return, and the rules that it keeps.

import ./dropped { Dropped }
import ./opinion {
  Citation, Opinion, Peers, has_each_other_item_once, is_forced_out, keeps_what_outranks,
}
import ./statement { Statement }
import ./tree { Tree }

// The tree satisfies every statement apart from the dropped ones.
pub data Compromise { tree: Tree, dropped: Dropped }

// The tree has the right items, and gives up only what it has to. `peers` says which equally
// trusted opinions a statement may lose to.
pub spec fn is_fair_tree(tree: Tree, opinions: [Opinion], leave_out: [Str], peers: Peers) -> Bool {
  has_each_other_item_once(tree, opinions, leave_out)
    and breaks_only_what_is_forced_out(tree, opinions, leave_out, peers)
    and spares_the_undisputed(tree, opinions, leave_out)
}

// No statement is given up to keep a less trusted one.
pub spec fn breaks_only_what_is_forced_out(
  tree: Tree,
  opinions: [Opinion],
  leave_out: [Str],
  peers: Peers,
) -> Bool {
  every at, opinion in opinions {
    every statement: Statement {
      if opinion.makes(statement) and statement.avoids(leave_out) and not tree.shows(statement) {
        is_forced_out(statement, tree, opinions, at, peers)
      }
    }
  }
}

// Someone who agrees with everyone as trusted as they are loses nothing, whatever the rest say.
pub spec fn spares_the_undisputed(tree: Tree, opinions: [Opinion], leave_out: [Str]) -> Bool {
  every opinion in opinions {
    every rival: Tree {
      if is_undisputed(opinion, opinions, leave_out, rival) {
        opinion.holds_without(leave_out, tree)
      }
    }
  }
}

// The rival satisfies all the opinions that are at least as trusted as this one.
spec fn is_undisputed(
  opinion: Opinion,
  opinions: [Opinion],
  leave_out: [Str],
  rival: Tree,
) -> Bool {
  every other in opinions {
    other.trust < opinion.trust or other.holds_without(leave_out, rival)
  }
}

pub proof fn undisputed_is_not_forced_out(
  tree: Tree,
  opinions: [Opinion],
  leave_out: [Str],
  peers: Peers,
) {
  require has_each_other_item_once(tree, opinions, leave_out)
  require breaks_only_what_is_forced_out(tree, opinions, leave_out, peers)
  claim spares_the_undisputed(tree, opinions, leave_out)

  prove every statement: Statement {
    if tree.shows(statement) { statement.avoids(leave_out) }
  }

  prove every at, opinion in opinions {
    every rival: Tree {
      if is_undisputed(opinion, opinions, leave_out, rival) {
        keeps_what_outranks(rival, tree, opinions, at, peers)
      }
    }
  }
}

// What's reported as dropped is what was.
pub spec fn reports_every_loss(
  compromise: Compromise,
  opinions: [Opinion],
  leave_out: [Str],
) -> Bool {
  counts_every_loser(compromise.dropped, compromise.tree, opinions, leave_out)
    and if compromise.dropped.list() returns list {
      lists_just_what_is_broken(list, compromise.tree, opinions, leave_out)
        and lists_the_most_trusted_first(list, opinions)
    }
}

// Every opinion has a count. One that's said to have lost nothing holds, but for what's left out.
pub spec fn counts_every_loser(
  dropped: Dropped,
  tree: Tree,
  opinions: [Opinion],
  leave_out: [Str],
) -> Bool {
  counts = dropped.count_by_opinion
  counts.size == opinions.size and every at, opinion in opinions {
    if counts.get(at) == 0 { opinion.holds_without(leave_out, tree) }
  }
}

// The list has each statement that the tree breaks, once for each opinion that made it, and nothing
// else. A statement about an item that's left out isn't listed.
pub spec fn lists_just_what_is_broken(
  list: [Citation],
  tree: Tree,
  opinions: [Opinion],
  leave_out: [Str],
) -> Bool {
  every citation: Citation {
    list.count_of(citation) == Int(
      citation.is_from(opinions)
        and citation.statement.avoids(leave_out)
        and not tree.shows(citation.statement)
    )
  }
}

// With equal trust, the earlier opinion comes first.
pub spec fn lists_the_most_trusted_first(list: [Citation], opinions: [Opinion]) -> Bool {
  every at in 1..list.size {
    opinions.get(list[at - 1].opinion) is some(ahead)
      and opinions.get(list[at].opinion) is some(behind)
      and ahead.trust >= behind.trust
      and (ahead.trust > behind.trust or list[at - 1].opinion <= list[at].opinion)
  }
}
