// The ways in which a request is disturbed.

part trials/plan_claims, trials/planning, trials/playing, trials/reporting, trials/wording

import ./clean { Exchange, is_valid, last_in_time }
import ./handler { Handler }
import ./judge { Problem }
import ./replay {
  CrashTiming, Misgiving, Mishap, Race, Replay, Sequel, Skip, FoundProblems, Timing, Winner,
}
import ./report { Doubt, DoubtKind, Finding, Report, has_doubt, is_news }
import ./run { Endless, Limits, OutOfTime, has_worker }

// `steps` is how many the original takes before it's disturbed, and `body` is a position in the
// exchange's `other_bodies`. Whoever stalls goes on once the request at `after` is answered, which
// is the target itself if no later one comes between.
pub type Trial =
  // These send an exact copy: once the original is answered, after a crash, or while it's running.
  | resent(Timing)
  | retried(steps: Int, timing: CrashTiming)
  | duplicate_race(steps: Int, race: Race, after: Size)
  // These do the same with altered contents.
  | reused(body: Size, timing: Timing)
  | reused_after_crash(body: Size, steps: Int, timing: CrashTiming)
  | altered_race(body: Size, steps: Int, race: Race)
  // The rest are only for a handler with a worker.
  | left_to_worker(steps: Int, crashes: Bool)
  | worker_crashed(worker_steps: Int)
  | slow_worker(worker_steps: Int, after: Size, waits_again: Bool)
  | interrupted_worker(steps: Int, crashes: Bool, worker_steps: Int, mishap: Mishap)

pub spec fn Trial.is_late_retry(self) -> Bool { self is :retried(_, timing) and timing != :at_once }

// Whether altered contents race the original or its retry, and so may rightly win.
pub spec fn Trial.is_contest(self) -> Bool {
  self is :altered_race(_, _, _) | :reused_after_crash(_, _, :at_once)
}

// Whether the trial itself holds up such a race, which may then have no time to be decided.
pub spec fn Trial.holds_up_contest(self) -> Bool {
  self is :altered_race(_, _, race) and race != :copy_runs_first
}

// Whether the original is left half done, so that only the altered contents are judged.
pub spec fn Trial.is_abandonment(self) -> Bool {
  self is :reused_after_crash(_, _, timing) and timing != :at_once
}
