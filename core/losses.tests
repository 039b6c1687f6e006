import ./tree { Tree }

const trees: List<Text> = [
  "(a, b, c, d, e)",
  "((a, b, c), (d, e))",
  "((((a, b), c), d), e)",
  "(e, (b, (d, a)), c)",
  "((c, e), (a, (d, b)))",
]

test "the losses among some items are the statements about them that the whole tree breaks" {
  whole = Tree.parse(each(trees))
  partial = Tree.parse(each(trees))
  places = whole.places_of(partial) else panic("they have the same items")
  overlay = Overlay { whole: whole.shape, partial: partial.shape, places }
  leaves = partial.positions
  broken = partial.statements()
    .filter(statement => not whole.satisfies(statement))
    .map(
      statement => Trio(leaves[statement.first], leaves[statement.second], leaves[statement.odd])
    )
  for bits in 0..32 {
    is_present = List.filled_by(5, leaf => (bits >> leaf) & 1 == 1)
    among = broken.filter(trio => [trio.first, trio.second, trio.odd].all(leaf => is_present[leaf]))
    expect overlay.loses_nothing(is_present) == among.is_empty()
    for subject in 0..5 {
      if not is_present[subject] { continue }
      wanted = among.filter(trio => [trio.first, trio.second, trio.odd].has(subject))
      losses = overlay.losses_with(subject, is_present)
      expect losses.size == wanted.size and Set.of(losses) == Set.of(wanted)
    }
  }
}
