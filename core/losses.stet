// Finds the statements of a partial tree that a whole tree breaks, one item at a time. It shares no
// code with the search, whose report it's used to check.

import ./shape { Bearing, Shape }
import ./tree { has_groups }

// A statement, as positions in the partial tree. The pair is in rising order.
pub data Trio { first: Size, second: Size, odd: Size }

pub fn Trio.new(one: Size, other: Size, odd: Size) -> Trio {
  Trio { first: min(one, other), second: max(one, other), odd }
}

pub spec fn Trio.is_among(self, is_present: [Bool]) -> Bool {
  is_present.get(@first) == true
    and is_present.get(@second) == true
    and is_present.get(@odd) == true
}

pub spec fn Trio.has(self, leaf: Int) -> Bool { leaf == @first or leaf == @second or leaf == @odd }

// The lower and the higher of the two leaves that it has beside the subject.
spec fn Trio.lower(self, subject: Int) -> Int {
  if subject == @odd {
    @first
  } else {
    min(@odd, if subject == @first { @second } else { @first })
  }
}

spec fn Trio.higher(self, subject: Int) -> Int {
  @first + @second + @odd - subject - @lower(subject)
}

// A partial tree, laid over a whole one. `places` says where each of its leaves is there.
pub data Overlay { whole: read Shape, partial: read Shape, places: List<Size> }

pub spec fn Overlay.loses(self, trio: Trio) -> Bool {
  trio.first < trio.second < @places.size
    and trio.odd < @places.size
    and @partial.separates(trio.first, trio.second, trio.odd)
    and not @whole.separates(@places[trio.first], @places[trio.second], @places[trio.odd])
}

pub fn Overlay.loses_nothing(self, is_present: [Bool]) -> Bool {
  claim if result {
    every trio: Trio { not (@loses(trio) and trio.is_among(is_present)) }
  }

  has_groups(@whole, @partial, @places, is_present)
}

// Returns each broken statement about the subject and two other present leaves, once.
pub fn Overlay.losses_with(self, subject: Size, is_present: [Bool]) -> List<Trio> {
  require is_present.size == @places.size, is_present.get(subject) == true
  claim every trio: Trio {
    result.count_of(trio) == Int(@loses(trio) and trio.has(subject) and trio.is_among(is_present))
  }

  sights = List.filled_by(@places.size, leaf => @sight(subject, leaf))
  var losses = List<Trio>()
  for left in 0..sights.size {
    // A statement is met just once, at the pair of leaves that it has beside the subject.
    invariant every trio: Trio {
      losses.count_of(trio) == Int(
        @loses(trio)
          and trio.has(subject)
          and trio.is_among(is_present)
          and trio.lower(subject) < left
      )
    }

    if left == subject or not is_present[left] { continue }
    Bearing { apart, together } = sights[left].in_partial
    near_subject = @partial.bearing(left, subject).apart
    var right = left + 1
    while right < sights.size {
      decreases sights.size - right
      invariant left < right
      invariant every trio: Trio {
        losses.count_of(trio) == Int(
          @loses(trio)
            and trio.has(subject)
            and trio.is_among(is_present)
            and (trio.lower(subject) < left
              or (trio.lower(subject) == left and trio.higher(subject) < right))
        )
      }

      // Nothing is said of three different children of one node, which is most of a card sort.
      if apart.end <= right < together.end and not near_subject.covers(right) {
        right = if right < near_subject.start { near_subject.start } else { together.end }
        continue
      }

      if right != subject
          and is_present[right]
          and @loss_among(subject, sights[left], sights[right]) is some(loss) {
        losses.push(loss)
      }

      right += 1
    }
  }

  losses
}

// How a leaf stands to the subject in each tree.
data Sight { leaf: Size, place: Size, in_partial: Bearing, in_whole: Bearing }

spec fn Overlay.has_sight(self, subject: Size, sight: Sight) -> Bool {
  subject < @places.size
    and @places.get(sight.leaf) == sight.place
    and @partial.has_bearing(subject, sight.leaf, sight.in_partial)
    and @whole.has_bearing(@places[subject], sight.place, sight.in_whole)
}

fn Overlay.sight(self, subject: Size, leaf: Size) -> Sight {
  claim result.leaf == leaf and @has_sight(subject, result)

  place = @places[leaf]
  Sight {
    leaf,
    place,
    in_partial: @partial.bearing(subject, leaf),
    in_whole: @whole.bearing(@places[subject], place),
  }
}

// A tree makes at most one statement about three leaves.
fn Overlay.loss_among(self, subject: Size, left: Sight, right: Sight) -> Trio? {
  proved require @has_sight(subject, left) and @has_sight(subject, right)
  proved require left.leaf < right.leaf and subject != left.leaf and subject != right.leaf
  claim every trio: Trio {
    (result == trio)
      == (@loses(trio)
        and trio.has(subject)
        and trio.lower(subject) == left.leaf
        and trio.higher(subject) == right.leaf)
  }

  if not left.in_partial.together.covers(right.leaf) {
    if left.in_whole.together.covers(right.place) { return Trio(subject, left.leaf, right.leaf) }
  } else if not right.in_partial.together.covers(left.leaf) {
    if right.in_whole.together.covers(left.place) { return Trio(subject, right.leaf, left.leaf) }
  } else if left.in_partial.apart.covers(right.leaf) {
    if not left.in_whole.apart.covers(right.place) { return Trio(left.leaf, right.leaf, subject) }
  }

  none
}
