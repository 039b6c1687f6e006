// How opinions are read when some items are left out.

import ./opinion { Opinion }

// It borrows the given opinions, so that they aren't copied when nothing is left out.
pub type Reading {
  given: [Opinion],
  reduced: List<Opinion>?,
  // The indexes of all but the skipped answers. The search mustn't be offered those, since even an
  // opinion without statements can sway its choice of what another loses.
  pub readonly heard: List<Int>,
}

pub fn Reading.new(given: [Opinion], leave_out: [Str]) -> Reading {
  var heard = List.filled_by(given.size, index => Int(index))
  if leave_out.is_empty() { return Reading { given, reduced: none, heard } }

  left_out = set_of(leave_out)
  heard.retain(index => not given[index].is_skipped(left_out))
  Reading { given, reduced: given.map(opinion => opinion.without(left_out)), heard }
}

// Returns what's left of each opinion, at the index that it was given at.
pub fn Reading.opinions(self) -> [Opinion] {
  if @reduced is some(reduced) { reduced } else { @given }
}

pub fn set_of(names: [Str]) -> Set<Text> { Set.of(names.map(name => Text(name))) }
