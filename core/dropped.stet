import ./constraint { Triple }
import ./opinion { Citation, Opinion }

// The statements that were given up, with the most trusted first. Two large trees can disagree on
// millions, so they're kept as numbers until they're asked for.
pub type Dropped {
  // How many statements each opinion lost, in the order that the opinions were passed in.
  pub readonly count_by_opinion: List<Size>,
  triples: List<Triple>,
  names: List<Text>,
  authors: List<Text>,
}

pub fn dropped_of(take triples: List<Triple>, names: [Text], opinions: [Opinion]) -> Dropped {
  var count_by_opinion = List.filled(opinions.size, Size(0))
  for triple in triples { count_by_opinion[triple.opinion] += 1 }
  Dropped { count_by_opinion, triples, names, authors: opinions.map(opinion => opinion.author) }
}

pub fn Dropped.count(self) -> Size { @triples.size }

pub fn Dropped.get(self, index: Int) -> Citation? { @cite(try @triples.get(index)) }

pub fn Dropped.list(self) -> List<Citation> { @triples.map(triple => @cite(triple)) }

fn Dropped.cite(self, triple: Triple) -> Citation {
  triple.citation(@names, @authors[triple.opinion])
}
