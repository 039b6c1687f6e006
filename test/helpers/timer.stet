// Times calls for the scripts.

import unix { Process }

// Unlike the clock, this leaves out the time that other programs take.
fn cpu_time() -> Duration {
  :ok(user, _, _) = Process.resource_usage() else panic("a process can read its own usage")
  1us * user
}

pub fn timed<T: Owned, E>(call: fn() -> T fails E) -> (T, Duration) {
  start = cpu_time()
  outcome = call()
  (outcome, cpu_time() - start)
}

// Returns the call's result, and panics if it took longer than the limit.
pub fn quickly<T: Owned, E>(job: Str, call: fn() -> T fails E, limit: Duration = 10s) -> T {
  (outcome, time) = timed(call)
  if time > limit {
    Log.line("{job} took {time}, with a limit of {limit}")
    panic("a call was too slow")
  }

  outcome
}
