// Checks that studies which are large, but not hard, take seconds at most.

import closeness { Opinion, build }
import unix { Process }

const time_limit = 10s

// Unlike the clock, this leaves out the time that other programs take.
fn cpu_time() -> Duration {
  :ok(user, _, _) = Process.resource_usage() else panic("a process can read its own usage")
  Duration.from_ms(user / 1000)
}

fn quickly<T: Owned>(job: Str, call: fn() -> T) -> T {
  start = cpu_time()
  outcome = call()
  if cpu_time() - start > time_limit { panic("{job} took {cpu_time() - start}") }
  outcome
}

fn count_cited(opinions: [Opinion]) -> Size {
  _ = build(opinions) catch tangle { return tangle.citations.size }
  0
}

// Each answer is about the next three items of a ring, and the conflict needs them all.
fn check_long_conflict(size: Size) {
  names = List.filled_by(size + 1, at => "x{at + 1}") + ["x1"]
  ring = List.filled_by(size, at => Opinion.answer(names[at], names[at + 1], odd: names[at + 2]))
  cited = quickly("a long conflict", () => count_cited(ring))
  if cited != size { panic("a failure cited {cited} of {size} answers") }
}

fn main() {
  for size in [20_000, 200_000] { check_long_conflict(size) }
}
