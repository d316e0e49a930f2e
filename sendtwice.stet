// Checks that a request handler tolerates duplicates, by replaying a script of requests with
// duplicates inserted, and comparing what happens with a single clean run.

pub module

import ./core/clean { Exchange }
import ./core/handler
import ./core/judge
import ./core/report
import ./core/run { Limits }
import ./core/states
import ./core/trials

pub trait Handler = handler.Handler
pub type Request<Body: Owned> = handler.Request<Body>
pub type Call<Body: Owned, Effect: Owned> = handler.Call<Body, Effect>
pub type Step<Stage: Owned, Reply: Owned> = handler.Step<Stage, Reply>
pub trait Worker = handler.Worker
pub type WorkerCall<Effect: Owned> = handler.WorkerCall<Effect>
pub type WorkerStep<Stage: Owned> = handler.WorkerStep<Stage>
pub type State = states.State
pub type ScriptError = clean.ScriptError
pub type Report = report.Report
pub type Finding = report.Finding
pub type Doubt = report.Doubt
pub type DoubtKind = report.DoubtKind
pub type Problem = judge.Problem
pub type Harm = judge.Harm

const default_max_steps = 1000

// Runs every trial, and reports what went wrong. `memory` is how long the handler promises to
// remember a key. An attempt that takes more than `max_steps` steps in a row is taken to be stuck.
// Each request is also retried after each of `retry_delays`, counted from a lost reply or a crash.
pub fn check<H: Handler>(
  subject: H,
  script: [Request<H.Body>],
  memory: Duration,
  max_steps: Int = default_max_steps,
  retry_delays: [Duration] = [],
) -> Report fails ScriptError {
  // The handler is called safe exactly when no trial failed, and then each request has passed one.
  claim if succeeds {
    bounds = Limits { memory, max_steps }
    run = clean.run_clean(subject, script, bounds)
    result.is_safe()
        == not (any target in 0..script.size {
          trials.has_failure(run, target, bounds, retry_delays)
        })
      and (not result.is_safe()
        or every target in 0..script.size { trials.has_pass(run, target, bounds, retry_delays) })
  }

  // A request is only called unchecked if no trial failed, and it's the first without a pass.
  claim if fails ScriptError.nothing_checked(key) {
    bounds = Limits { memory, max_steps }
    run = clean.run_clean(subject, script, bounds)
    not (any target in 0..script.size { trials.has_failure(run, target, bounds, retry_delays) })
      and any target in 0..script.size {
        script[target].key == key and is_first_unchecked(run, target, bounds, retry_delays)
      }
  }

  // The claims on each trial's periods rely on this.
  claim if succeeds {
    bounds = Limits { memory, max_steps }
    clean.is_valid(clean.run_clean(subject, script, bounds), bounds)
  }

  // It has findings exactly when it isn't safe.
  claim if succeeds { result.findings.is_empty() == result.is_safe() }

  // A delay of 0s or less is never accepted.
  claim if succeeds {
    every delay in retry_delays { delay > 0s }
  }

  if memory <= 0s { fail :no_memory }
  if retry_delays.min() is some(delay) and delay <= 0s { fail :delay_too_short(delay) }

  limits = Limits { memory, max_steps }
  exchanges = clean.run_clean(subject, script, limits)
  var outcome = Report {}, unchecked: Size? = none
  for target in 0..script.size {
    invariant outcome.failed >= 0 and outcome.findings.is_empty() == outcome.is_safe()
    invariant outcome.is_safe()
      == not (any earlier in 0..target {
        trials.has_failure(exchanges, earlier, limits, retry_delays)
      })

    invariant if unchecked is some(first) {
      first < target and is_first_unchecked(exchanges, first, limits, retry_delays)
    } else {
      every earlier in 0..target { trials.has_pass(exchanges, earlier, limits, retry_delays) }
    }

    passed_before = outcome.passed
    trials.play_all(edit outcome, exchanges, target, limits, retry_delays)
    if unchecked is none and outcome.passed == passed_before { unchecked = target }
  }

  if outcome.is_safe() and unchecked is some(first) { fail :nothing_checked(script[first].key) }
  outcome
}

spec fn is_first_unchecked<H: Handler>(
  run: [Exchange<H>],
  target: Size,
  limits: Limits,
  retry_delays: [Duration],
) -> Bool {
  not trials.has_pass(run, target, limits, retry_delays)
    and every earlier in 0..target { trials.has_pass(run, earlier, limits, retry_delays) }
}

// Does the same, but fails with the report unless the handler is safe, which suits a test.
pub fn verify<H: Handler>(
  subject: H,
  script: [Request<H.Body>],
  memory: Duration,
  max_steps: Int = default_max_steps,
  retry_delays: [Duration] = [],
) fails ScriptError | Report {
  claim succeeds
    == (check(subject, script, memory, max_steps, retry_delays) returns outcome
      and outcome.is_safe())

  outcome = check(subject, script, memory, max_steps, retry_delays)
  if not outcome.is_safe() { fail outcome }
}
