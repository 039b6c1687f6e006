import ./constraint { Triple }
import ./opinion { Citation, Opinion, outranks }
import ./statement { Statement }

// The statements that were given up, with the most trusted first. Two large trees can disagree on
// millions, so they're kept as numbers until they're asked for.
pub type Dropped {
  // How many statements each opinion lost, in the order that the opinions were passed in.
  pub readonly count_by_opinion: List<Size>,
  internal readonly triples: List<Triple>,
  internal readonly names: List<Text>,
  authors: List<Text>,
}
  claim every at, count in @count_by_opinion {
    count == @triples.count(triple => triple.opinion == at)
  }
  claim every triple in @triples { triple.opinion < @count_by_opinion.size }

pub fn dropped_of(take triples: List<Triple>, names: [Text], opinions: [Opinion]) -> Dropped {
  claim result.triples == old triples and result.names == names
  claim result.count_by_opinion.size == opinions.size
  claim result.authors == opinions.map(opinion => opinion.author)

  var count_by_opinion = List.filled(opinions.size, Size(0))
  for triple in triples { count_by_opinion[triple.opinion] += 1 }

  Dropped { count_by_opinion, triples, names, authors: opinions.map(opinion => opinion.author) }
}

// How many times these triples cite a statement from one opinion.
pub spec fn times_cited(
  triples: [Triple],
  names: [Text],
  opinion: Int,
  statement: Statement,
) -> Int {
  triples.count(triple => triple.opinion == opinion and triple.states(statement, names))
}

pub fn Dropped.count(self) -> Size {
  claim if @list() returns list { result == list.size }

  @triples.size
}

pub fn Dropped.get(self, index: Int) -> Citation? {
  claim if @list() returns list { result == list.get(index) }

  @cite(try @triples.get(index))
}

pub fn Dropped.list(self) -> List<Citation> {
  claim every at, count in @count_by_opinion {
    count == result.count(citation => citation.opinion == at)
  }

  claim every citation: Citation {
    result.count_of(citation)
      == if @authors.get(citation.opinion) == citation.author {
        times_cited(@triples, @names, citation.opinion, citation.statement)
      } else {
        0
      }
  }

  @triples.map(triple => @cite(triple))
}

fn Dropped.cite(self, triple: Triple) -> Citation {
  triple.citation(@names, @authors[triple.opinion])
}

// Returns all of one opinion's triples, if they're together where its rank puts them.
internal fn Dropped.run_of(self, opinion: Size, opinions: [Opinion]) -> [Triple]? {
  claim if result is some(run) {
    every statement: Statement {
      times_cited(@triples, @names, opinion, statement)
        == times_cited(run, @names, opinion, statement)
    }
  }

  count = @count_by_opinion[opinion]
  start = if count == 0 {
    0
  } else {
    @triples.partition_point(triple => outranks(opinions, triple.opinion, opinion))
  }

  if count > @triples.size - start { return none }
  run = @triples[start..start + count]
  if not run.all(triple => triple.opinion == opinion) { return none }
  prove every statement: Statement {
    times_cited(@triples, @names, opinion, statement)
      == times_cited(run, @names, opinion, statement)
  } by {
    run_has_them_all(@triples[..start], run, @triples[start + count..], @names, opinion, statement)
  }

  run
}

proof fn run_has_them_all(
  ahead: [Triple],
  run: [Triple],
  behind: [Triple],
  names: [Text],
  opinion: Int,
  statement: Statement,
) {
  require every triple in run { triple.opinion == opinion }
  require (ahead + run + behind).count(triple => triple.opinion == opinion) == run.size
  claim times_cited(ahead + run + behind, names, opinion, statement)
    == times_cited(run, names, opinion, statement)

  prove run.count(triple => triple.opinion == opinion) == run.size
}
