// What the scripts that time reports share.
import snapwalk { Plan }

// Returns the work's result, and how long it took.
pub fn timed<T: Owned, E>(work: fn() -> T fails E) -> (T, Duration) fails E {
  start = Clock.monotonic()
  result = work()
  (result, Clock.monotonic() - start)
}

// NOTES.md allows a report a few times as long as the first planning.
pub fn require_quick(what: Str, answering: Duration, planning: Duration) {
  Console.print("{what}: {planning} to plan, and {answering} to answer")
  if answering > planning * 8 {
    panic("{what}: a report took over eight times as long as the first planning")
  }
}

// A busy machine can hold up any one report, so several are judged by the middle one.
pub fn median(times: [Duration]) -> Duration { times.sorted()[times.size / 2] }

// The position of a plan's first `finish`.
pub fn first_end<Step: Owned>(plan: Plan<Step>) -> Size {
  plan.instructions.find_where(instruction => instruction is :finish(_))
    else panic("the plan finishes nothing")
}
