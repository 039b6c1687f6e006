// Checks that no statement was given up to keep a less trusted one. The ledger has shown that its
// premises rule out what was dropped. What's left is that they were made, kept and ranked no lower.

import ./constraint { Triple }
import ./cut { Rival }
import ./ledger { Account }
import ./opinion { Opinion, Peers, is_forced_out, keeps_what_outranks, outranks }
import ./statement { Statement }
import ./tree { Tree }

pub fn is_fair(
  account: Account,
  names: [Text],
  tree: Tree,
  opinions: [Opinion],
  peers: Peers,
) -> Bool {
  claim if result {
    are_forced_out(account.dropped, names, tree, opinions, peers)
  }

  claim if result { are_ranked(account.dropped, opinions) }

  if not is_in_rank_order(account.dropped, opinions) { return false }
  has_sound_premises = account.premises.all((premise, since) => {
    account.dropped.get(since) is some(lost)
      and may_beat(opinions, premise, lost, peers)
      and is_kept(premise, names, tree, opinions)
  })

  if not has_sound_premises { return false }
  prove every at, triple in account.dropped {
    every statement: Statement {
      every rival: Tree {
        if triple.states(statement, names)
            and keeps_what_outranks(rival, tree, opinions, triple.opinion, peers) {
          not rival.shows(statement)
        }
      }
    }
  } by {
    rival_breaks_it(account, names, tree, opinions, peers, at, statement, rival)
  }

  true
}

pub spec fn are_forced_out(
  triples: [Triple],
  names: [Text],
  tree: Tree,
  opinions: [Opinion],
  peers: Peers,
) -> Bool {
  every triple in triples {
    every statement: Statement {
      if triple.states(statement, names) {
        is_forced_out(statement, tree, opinions, triple.opinion, peers)
      }
    }
  }
}

fn ranks_no_lower(opinions: [Opinion], one: Triple, other: Triple) -> Bool {
  one.opinion == other.opinion or outranks(opinions, one.opinion, other.opinion)
}

fn may_beat(opinions: [Opinion], premise: Triple, lost: Triple, peers: Peers) -> Bool {
  match peers {
    :earlier => ranks_no_lower(opinions, premise, lost)
    :earlier_or_later => opinions.get(premise.opinion) is some(winner)
      and opinions.get(lost.opinion) is some(loser)
      and winner.trust >= loser.trust
  }
}

pub spec fn are_ranked(triples: [Triple], opinions: [Opinion]) -> Bool {
  every j in 0..triples.size {
    every i in 0..j { ranks_no_lower(opinions, triples[i], triples[j]) }
  }
}

fn is_in_rank_order(triples: [Triple], opinions: [Opinion]) -> Bool {
  claim if result { are_ranked(triples, opinions) }

  for at, triple in triples {
    if at > 0 and not ranks_no_lower(opinions, triples[at - 1], triple) { return false }
  }

  true
}

spec fn was_kept(triple: Triple, names: [Text], tree: Tree, opinions: [Opinion]) -> Bool {
  opinions.get(triple.opinion) is some(opinion) and any statement: Statement {
    triple.states(statement, names) and opinion.makes(statement) and tree.shows(statement)
  }
}

// Whether the triple's opinion made it, and the tree satisfies it.
fn is_kept(triple: Triple, names: [Text], tree: Tree, opinions: [Opinion]) -> Bool {
  claim if result { was_kept(triple, names, tree, opinions) }

  citation = triple.citation(names, opinions[triple.opinion].author)
  citation.is_accurate(opinions) and tree.satisfies(citation.statement)
}

// The rival satisfies every premise that the dropped statement was ruled out by.
proof fn rival_breaks_it(
  account: Account,
  names: [Text],
  tree: Tree,
  opinions: [Opinion],
  peers: Peers,
  at: Int,
  statement: Statement,
  rival: Tree,
) {
  require are_ranked(account.dropped, opinions)
  require every premise, since in account.premises {
    account.dropped.get(since) is some(lost)
      and may_beat(opinions, premise, lost, peers)
      and was_kept(premise, names, tree, opinions)
  }

  require 0 <= at < account.dropped.size, account.dropped[at].states(statement, names)
  require keeps_what_outranks(rival, tree, opinions, account.dropped[at].opinion, peers)
  claim not rival.shows(statement)

  numbered = Rival { tree: rival, names }
  prove every premise, since in account.premises {
    if since <= at { numbered.satisfies(premise) }
  }

  prove not numbered.satisfies(account.dropped[at])
}
