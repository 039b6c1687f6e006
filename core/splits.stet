// Remembers what conflicts have shown, so that a like one is refused without a search.
//
// If one more statement leaves a group stuck, then the kept ones already tie that group into just
// two sides. No statement within the group can ever tie one side to the other.

import ./constraint { Item, Triple }
import ./cut { Cut, Layout, Side, is_crossing }

// Which side an item is on, if either, with a bit for each of 64 splits.
data Sides { left: u64 = 0, right: u64 = 0 }

fn Sides.with_bit(self, bit: u64, side: Side) -> Sides {
  Sides {
    left: if side == :left { @left | bit } else { @left & ~bit },
    right: if side == :right { @right | bit } else { @right & ~bit },
  }
}

fn has_crossing(first: Sides, second: Sides, odd: Sides) -> Bool {
  across = (first.left & second.right) | (first.right & second.left)
  across & (odd.left | odd.right) != 0
}

// Each page has 64 splits, as the sides of every item that was known by the last of them.
pub type Splits { pages: List<List<Sides>> = [], count: Size = 0 }

pub fn Splits.new() -> Splits {
  claim every triple: Triple { not result.cover(triple) }

  Splits {}
}

fn sides_of(page: [Sides], item: Size) -> Sides { page.get(item) else Sides {} }

spec fn page_covers(page: [Sides], triple: Triple) -> Bool {
  page.get(triple.first) is some(first)
    and page.get(triple.second) is some(second)
    and page.get(triple.odd) is some(odd)
    and has_crossing(first, second, odd)
}

pub spec fn Splits.cover(self, triple: Triple) -> Bool {
  any page in @pages { page_covers(page, triple) }
}

pub fn Splits.learn(edit self, cut: Cut, layout: Layout) {
  claim every triple: Triple {
    if @cover(triple) {
      (old self).cover(triple) or cut.is_crossed_by(triple, layout)
    }
  }

  if @count % 64 == 0 { @pages.push([]) }
  last = @pages.size - 1
  @pages[last] = with_cut(@pages[last], u64(1) << (@count % 64), cut, layout)
  @count += 1
}

fn with_cut(page: [Sides], bit: u64, cut: Cut, layout: Layout) -> List<Sides> {
  claim every triple: Triple {
    if page_covers(result, triple) {
      page_covers(page, triple) or cut.is_crossed_by(triple, layout)
    }
  }

  marked = List.filled_by(layout.positions.size, item => {
    sides_of(page, item).with_bit(bit, cut.side_of(Item(item), layout))
  })

  prove every triple: Triple {
    if page_covers(marked, triple) {
      page_covers(page, triple) or cut.is_crossed_by(triple, layout)
    }
  } by {
    bit_adds_one_split(
      sides_of(page, triple.first),
      sides_of(page, triple.second),
      sides_of(page, triple.odd),
      bit,
      cut.side_of(triple.first, layout),
      cut.side_of(triple.second, layout),
      cut.side_of(triple.odd, layout),
    )
  }

  marked
}

proof fn bit_adds_one_split(
  first: Sides,
  second: Sides,
  odd: Sides,
  bit: u64,
  a: Side,
  b: Side,
  c: Side,
) {
  claim if has_crossing(first.with_bit(bit, a), second.with_bit(bit, b), odd.with_bit(bit, c)) {
    has_crossing(first, second, odd) or is_crossing(a, b, c)
  }
}

pub fn Splits.rule_out(self, triple: Triple) -> Bool {
  claim result == @cover(triple)

  @pages.any(page => {
    has_crossing(
      sides_of(page, triple.first),
      sides_of(page, triple.second),
      sides_of(page, triple.odd),
    )
  })
}
