// Checks that a failure takes seconds at most, however many answers its conflict needs.

import closeness { Opinion, build }
import ./helpers/timer { quickly }

fn count_cited(opinions: [Opinion]) -> Size {
  _ = build(opinions) catch tangle { return tangle.citations.size }
  0
}

// Each answer is about the next three items of a ring, and the conflict needs them all.
fn check_long_conflict(size: Size) {
  names = List.filled_by(size + 1, at => "x{at + 1}") + ["x1"]
  ring = List.filled_by(size, at => Opinion.answer(names[at], names[at + 1], odd: names[at + 2]))
  cited = quickly("a long conflict", () => count_cited(ring))
  if cited != size { panic("a failure cited {cited} of {size} answers") }
}

fn main() {
  for size in [20_000, 200_000] { check_long_conflict(size) }
}
