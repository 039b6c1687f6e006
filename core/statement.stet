// Says that `first` and `second` are closer to each other than either is to `odd`. The pair is kept
// in order, so that statements which mean the same are equal.
pub type Statement { pub readonly first: Text, pub readonly second: Text, pub readonly odd: Text }
  claim @first < @second and @odd != @first and @odd != @second

pub spec fn Statement.says(self, first: Text, second: Text, odd: Text) -> Bool {
  @odd == odd
    and ((@first == first and @second == second) or (@first == second and @second == first))
}

pub spec fn Statement.mentions(self, item: Text) -> Bool {
  item == @first or item == @second or item == @odd
}

pub spec fn Statement.avoids(self, items: [Str]) -> Bool {
  not (items.has(@first) or items.has(@second) or items.has(@odd))
}

Statement is Equal

Statement is Shown {
  fn text(self) -> Text {
    "{@first} and {@second} are closer to each other than to {@odd}"
  }
}

// A statement or a tree names the same item twice.
pub data RepeatedItem { item: Text }

RepeatedItem is Shown {
  fn text(self) -> Text { "\"{@item}\" is named twice" }
}

pub fn Statement.new(first: Str, second: Str, odd: Str) -> Statement fails RepeatedItem {
  claim fails == (first == second or first == odd or second == odd)
  claim if succeeds { result.odd == odd }
  claim if succeeds {
    (result.first == first and result.second == second)
      or (result.first == second and result.second == first)
  }

  if first == second or first == odd { fail RepeatedItem { item: first } }
  if second == odd { fail RepeatedItem { item: second } }
  if second < first { return Statement { first: second, second: first, odd } }
  Statement { first, second, odd }
}

internal fn Statement.names_any(self, items: Set<Text>) -> Bool {
  items.has(@first) or items.has(@second) or items.has(@odd)
}

// For three items that come from one tree or statement.
internal fn Statement.of_distinct(first: Str, second: Str, odd: Str) -> Statement {
  require first != second, first != odd, second != odd
  claim result.says(first, second, odd)

  Statement(first, second, odd) catch _ { panic("no tree or statement repeats an item") }
}
