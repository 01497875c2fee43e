// Runs a script's work under a time limit, and reports a check that fails.
//
// A limit usually comes from `timed`, which reads the clock, and `run_within` counts only CPU time.
// So a busy machine only makes a script easier to pass.

import tasks

// Each has the name of the check. When `main` fails with one, it's logged and the script exits
// with 1.
pub type Failure = too_slow(Text) | wrong_answer(Text) | stopped(Text, tasks.StopReason)

pub Failure is Shown {
  fn text(self) -> Text {
    match self {
      :too_slow(name) => "{name}: too slow"
      :wrong_answer(name) => "{name}: wrong answer"
      :stopped(name, reason) => "{name}: {reason}"
    }
  }
}

// Returns the work's result, and how long it took.
pub fn timed<R: Owned, E>(work: fn() -> R fails E) -> (R, Duration) fails E {
  start = Clock.monotonic()
  answer = work()
  (answer, Clock.monotonic() - start)
}

// Returns the work's result, or stops it and fails once it has used up the limit.
pub fn run_within<R: Copy + Owned, E: Copy>(
  name: Str,
  limit: Duration,
  work: concurrent fn() -> R fails E,
) -> R fails E | Failure {
  tasks.isolated(limits: tasks.Limits { cpu: :total(limit) }, work) catch tasks.StopReport(stop) {
    if stop.reason is :cpu { fail Failure.too_slow(name) }
    fail Failure.stopped(name, stop.reason)
  }
}

pub fn check_answer(name: Str, is_right: Bool) {
  if not is_right { fail Failure.wrong_answer(name) }
}
