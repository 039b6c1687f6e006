// How opinions are read when some items are left out.

import ./opinion { Citation, Opinion, Peers, is_forced_out, keeps_what_outranks }
import ./problem { Draft, Problem }
import ./statement { Statement }
import ./tree { Tree }

// It borrows the given opinions, so that they aren't copied when nothing is left out.
pub type Reading {
  pub readonly given: [Opinion],
  pub readonly leave_out: [Str],
  reduced: List<Opinion>?,
}
  claim is_rest_of(@opinions(), @given, @leave_out)
  claim every at, opinion in @given {
    every tree: Tree {
      opinion.holds_without(@leave_out, tree) == @opinions()[at].holds_in(tree)
    }
  }
  claim every citation: Citation {
    citation.is_from(@opinions())
      == (citation.is_from(@given) and citation.statement.avoids(@leave_out))
  }

// Each opinion is as it was, but for the left-out items and the statements about them.
pub spec fn is_rest_of(remaining: [Opinion], given: [Opinion], leave_out: [Str]) -> Bool {
  remaining.size == given.size and every at, rest in remaining {
    rest.author == given[at].author
      and rest.trust == given[at].trust
      and (every item: Text {
        rest.mentions(item) == (given[at].mentions(item) and not leave_out.has(item))
      })
      and every statement: Statement {
        rest.makes(statement) == (given[at].makes(statement) and statement.avoids(leave_out))
      }
  }
}

pub fn Reading.new(given: [Opinion], leave_out: [Str]) -> Reading {
  claim identical(result.given, given) and result.leave_out == leave_out

  if leave_out.is_empty() { return Reading { given, leave_out, reduced: none } }
  left_out = set_of(leave_out)
  Reading { given, leave_out, reduced: given.map(opinion => opinion.without(left_out)) }
}

// Returns what's left of each opinion, at the index that it was given at.
pub fn Reading.opinions(self) -> [Opinion] {
  if @reduced is some(reduced) { reduced } else { @given }
}

// What's left of a skipped answer is only its items. The search mustn't be offered it as a flat
// tree, which would have a say in the order of the branches, and in what another tree loses.
pub fn Reading.problem(self) -> Problem {
  left_out = set_of(@leave_out)
  var draft = Draft.new(), strays = List<Text>()
  for index, rest in @opinions() {
    if not left_out.is_empty() and @given[index].is_skipped(left_out) {
      strays.append(rest.items())
    } else {
      draft.add_opinion(rest, u32(index))
    }
  }

  draft.add_strays(strays)
  draft.finish()
}

pub fn set_of(names: [Str]) -> Set<Text> {
  claim every item: Text { result.has(item) == names.has(item) }

  Set.of(names.map(name => Text(name)))
}

// What's left of the opinions is part of what was given, so it can only force out less.
pub proof fn forces_out_no_more(
  remaining: [Opinion],
  given: [Opinion],
  leave_out: [Str],
  tree: Tree,
  peers: Peers,
) {
  require is_rest_of(remaining, given, leave_out)
  claim every at: Int {
    every statement: Statement {
      if is_forced_out(statement, tree, remaining, at, peers) {
        is_forced_out(statement, tree, given, at, peers)
      }
    }
  }

  prove every at: Int {
    every rival: Tree {
      if keeps_what_outranks(rival, tree, given, at, peers) {
        keeps_what_outranks(rival, tree, remaining, at, peers)
      }
    }
  }
}
