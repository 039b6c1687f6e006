// Made-up studies of a real size, and a plain model that judges their results. The model shares no
// code with the package: it writes each partial tree as text, and reads the result from its text.

import closeness { Opinion, Statement, Tree }
import random { Rng }

// The groups around an item, from the outermost in. Items are named "0", "1" and so on.
type Address = List<Int>

pub data Trio { first: Int, second: Int, odd: Int }

fn number_of(name: Str) -> Int { name.to_int() else panic("names are numbers") }

pub fn trio_of(statement: Statement) -> Trio {
  (a, b) = (number_of(statement.first), number_of(statement.second))
  Trio { first: min(a, b), second: max(a, b), odd: number_of(statement.odd) }
}

// A tree, as its items in rising order, and how many groups each two of them share.
pub data Sketch { items: List<Int>, shared: List<List<Int>> }

pub fn Sketch.read(text: Str, item_count: Size) -> Sketch {
  var addresses = Map<Int, Address>(), open = Address(), group_count = 0
  for piece in text.split(',') {
    for _ in 0..piece.count("(") {
      open.push(group_count)
      group_count += 1
    }

    expect addresses.put(number_of(piece.trim().trim_chars("(").trim_chars(")")), open) is none
    open.truncate(open.size - piece.count(")"))
  }

  var shared = List.filled(item_count, List<Int>())
  for item, address in addresses {
    shared[item] = List.filled(item_count, 0)
    for other, other_address in addresses {
      var depth = 0
      while depth < address.size and other_address.get(depth) == address[depth] { depth += 1 }
      shared[item][other] = depth
    }
  }

  Sketch { items: addresses.keys().sorted(), shared }
}

// The tree has to have all three items.
pub fn Sketch.shows(self, first: Int, second: Int, odd: Int) -> Bool {
  @shared[first][second] > @shared[first][odd]
}

fn written(placed: [(Int, Address)], depth: Size = 0) -> Text {
  here = placed.filter(entry => entry.1.size == depth).map(entry => "{entry.0}")
  below = placed.filter(entry => entry.1.size > depth).group_by(entry => entry.1[depth])

  // allow(may-not-terminate): each call goes one step further along the addresses.
  "({(here + below.map((_, members) => written(members, depth + 1))).join(", ")})"
}

// Each opinion has a sketch of what it says.
pub data Study { item_count: Size, opinions: List<Opinion> = [], sketches: List<Sketch> = [] }

// Someone sorts a share of the items as `truth` does, but puts a few beside the wrong item.
fn Study.add_sorter(edit self, truth: [Address], size: Size, misplaced: Size, edit rng: Rng) {
  var placed = List.filled_by(truth.size, item => (Int(item), copy truth[item]))
  rng.shuffle(edit placed)
  placed.truncate(size)
  for _ in 0..misplaced { placed[rng.below(size)].1 = truth[rng.below(truth.size)] }
  text = written(placed)
  @opinions.push(Opinion.tree(Tree.parse(text), "sorter {@opinions.size}", rng.below(4) - 1))
  @sketches.push(Sketch.read(text, @item_count))
}

// Everyone sorts all the items into a few wide piles, with one in twenty misplaced.
pub fn Study.of_card_sorts(item_count: Size, people: Size, edit rng: Rng) -> Study {
  pile_count = 4 + rng.below(7)
  truth = List.filled_by(item_count, _ => List.filled(1, Int(rng.below(pile_count))))
  var study = Study { item_count }
  for _ in 0..people {
    study.add_sorter(truth, item_count, item_count / 20, edit rng)
  }

  study
}

// Everyone has at least half of one deep tree, with up to four items misplaced.
pub fn Study.of_overlapping_trees(item_count: Size, people: Size, edit rng: Rng) -> Study {
  widths = List.filled_by(8, _ => 2 + rng.below(3) / 2)
  truth = List.filled_by(item_count, _ => widths.map(width => Int(rng.below(width))))
  var study = Study { item_count }
  for _ in 0..people {
    study.add_sorter(truth, item_count - rng.below(item_count / 2), 1 + rng.below(4), edit rng)
  }

  study
}

// Puts random answers among the opinions.
pub fn Study.add_guesses(edit self, count: Size, edit rng: Rng) {
  var names = List.filled_by(@item_count, item => "{item}")
  for _ in 0..count {
    rng.shuffle(edit names)
    at = rng.below(@opinions.size + 1)
    @opinions.insert(at, Opinion.answer(names[0], names[1], names[2], "guesser", rng.below(4) - 1))
    @sketches.insert(at, Sketch.read("(({names[0]}, {names[1]}), {names[2]})", @item_count))
  }
}

// Whether some tree satisfies `lost`, along with all that `result` satisfies of its own opinion and
// those that outrank it. This is the textbook division, of just the part that has all of `lost`.
pub fn Study.could_have_kept(self, result: Sketch, opinion: Size, lost: Trio) -> Bool {
  var group = Set.of(result.items)
  loop {
    var part_of = List.filled_by(@item_count, item => Int(item))
    tie(edit part_of, lost.first, lost.second)
    for at, sketch in @sketches {
      if (@opinions[at].trust, -at) < (@opinions[opinion].trust, -opinion) { continue }
      items = sketch.items.filter(item => group.has(item))
      tie_kept(edit part_of, items, sketch, result)
    }

    part = Set.of(group.keys().filter(item => part_of[item] == part_of[lost.first]))
    if not part.has(lost.odd) { return true }
    if part.size == group.size { return false }
    group = part
  }
}

// Ties the pair of each statement about these items that both trees make.
fn tie_kept(edit part_of: [Int], items: [Int], said: Sketch, result: Sketch) {
  for at, first in items {
    farthest = items.map(item => said.shared[first][item]).min()
    for second in items[at + 1..] {
      if part_of[first] == part_of[second] or said.shared[first][second] == farthest { continue }
      if items.any(odd => said.shows(first, second, odd) and result.shows(first, second, odd)) {
        tie(edit part_of, first, second)
      }
    }
  }
}

fn tie(edit part_of: [Int], first: Int, second: Int) {
  (kept, merged) = (part_of[first], part_of[second])
  for edit part in part_of {
    if part == merged { part = kept }
  }
}
