// Checks that correcting a deep tree doesn't take far longer than correcting a balanced one.

import closeness { Opinion, Tree, build_dropping_conflicts }
import unix { Process }

const item_count = 3000
const most_times_slower = 25

fn balanced(from: Int, to: Int) -> Text {
  if to - from == 1 { return "{from}" }
  middle = (from + to) / 2

  // allow(may-not-terminate): each call halves the range.
  "({balanced(from, middle)}, {balanced(middle, to)})"
}

fn left_chain() -> Text {
  "(".repeat(item_count - 1) + "0" + List.filled_by(item_count - 1, at => ", {at + 1})").join("")
}

// Unlike the clock, this leaves out the time that other programs take.
fn cpu_microseconds() -> Int {
  :ok(user, _, _) = Process.resource_usage() else panic("a process can read its own usage")
  user
}

fn time_to_correct(text: Str, correction: Opinion) -> Int {
  opinions = [correction, Opinion.tree(Tree.parse(text))]
  start = cpu_microseconds()
  if build_dropping_conflicts(opinions).dropped.count() == 0 { panic("these should conflict") }
  cpu_microseconds() - start
}

fn main() {
  correction = Opinion.answer("0", "2", odd: "1")
  usual = time_to_correct(balanced(0, item_count), correction)
  times_slower = time_to_correct(left_chain(), correction) / usual
  if times_slower > most_times_slower { panic("a deep tree took {times_slower} times as long") }
}
