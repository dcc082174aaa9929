// Limits the time for some work by the time that easier work takes, on the same machine.

import tasks

pub data TooSlow { figure: Text }

// This is by the clock, so on a busy machine it can only make a limit looser.
pub fn time_of(work: fn()) -> Duration {
  start = Clock.monotonic()
  work()
  Clock.monotonic() - start
}

// Stops the work once it has used this much CPU time.
pub fn limited<Answer: Owned + Copy>(
  figure: Str,
  limit: Duration,
  work: concurrent fn() -> Answer,
) -> Answer {
  tasks.isolated(limits: tasks.Limits { cpu: :total(limit) }, work) catch report {
    Log.line("{report}")
    fail TooSlow { figure }
  }
}
