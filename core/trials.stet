// The ways in which a request is disturbed.

part trials/planning, trials/playing, trials/reporting, trials/wording

import ./clean { Exchange, is_valid, last_in_time }
import ./handler { Handler }
import ./judge { Problem }
import ./replay { Misgiving, Mishap, Race, Replay, Stopped }
import ./report { Doubt, DoubtKind, Finding, Report, has_doubt, is_news }
import ./run { Endless, Limits, TooLate, has_worker }

// `steps` is how many the original takes before it's disturbed, and `after` is the position of the
// last request that's answered before the late copy runs. `duplicate_steps` leaves out the steps
// at which the duplicate was blocked, and any attempts that it gave up. `spare` is how long
// before the period's last moment the late copy is sent.
pub type Trial =
  | resent(after: Size)
  | resent_at_last_moment(spare: Duration)
  | resent_after_delay(delay: Duration)
  | crashed(steps: Int)
  | crashed_and_retried_late(steps: Int, after: Size)
  | crashed_and_retried_at_last_moment(steps: Int, spare: Duration)
  | crashed_and_retried_after_delay(steps: Int, delay: Duration)
  | raced(steps: Int, duplicate_steps: Int?)
  | slow_original(steps: Int, after: Size)
  | slow_duplicate(steps: Int, duplicate_steps: Int, after: Size)
  | reused(body: Size, timing: Timing)  // `body` is a position in the exchange's `other_bodies`.
  // The rest are only for a handler with a worker.
  | resent_before_turn
  | resent_during_work(worker_steps: Int)
  | left_to_worker(steps: Int, crashes: Bool)
  | worker_crashed(worker_steps: Int)
  | slow_worker(worker_steps: Int, after: Size, waits_again: Bool)
  | interrupted_worker(steps: Int, crashes: Bool, worker_steps: Int, mishap: Mishap)

pub type Timing =
  | at_once
  | at_last_moment(spare: Duration)
  | running(steps: Int)
  | racing(steps: Int, race: Race)
  | crashed(steps: Int)
  | abandoned(steps: Int, spare: Duration)
  | during_work(worker_steps: Int)

pub spec fn Trial.is_late_retry(self) -> Bool {
  self is :crashed_and_retried_late(_, _)
    | :crashed_and_retried_at_last_moment(_, _)
    | :crashed_and_retried_after_delay(_, _)
}

// Whether altered contents race the original, and so may rightly win.
pub spec fn Trial.is_contest(self) -> Bool {
  self is :reused(_, :running(_) | :racing(_, _) | :crashed(_))
}

// Whether the trial itself holds up such a race, which may then have no time to be decided.
pub spec fn Trial.holds_up_contest(self) -> Bool { self is :reused(_, :racing(_, _)) }

// Whether the original is left half done, so that only the altered contents are judged.
pub spec fn Trial.is_abandonment(self) -> Bool { self is :reused(_, :abandoned(_, _)) }
