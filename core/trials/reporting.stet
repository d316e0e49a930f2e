// Adds the verdicts of a request's trials to the report.

part of trials

pub spec fn has_failure<H: Handler>(
  clean: [Exchange<H>],
  target: Size,
  limits: Limits,
  delays: [Duration],
) -> Bool {
  any trial in plan(clean, target, limits, delays) {
    trial.play_out(clean, target, limits).verdict is :failed(_)
  }
}

pub spec fn has_pass<H: Handler>(
  clean: [Exchange<H>],
  target: Size,
  limits: Limits,
  delays: [Duration],
) -> Bool {
  any trial in plan(clean, target, limits, delays) {
    trial.play_out(clean, target, limits).verdict is :passed
  }
}

// Whether any of those trials is skipped with that kind of doubt.
spec fn raises<H: Handler>(
  trials: [Trial],
  clean: [Exchange<H>],
  target: Size,
  limits: Limits,
  kind: DoubtKind,
) -> Bool {
  any trial in trials {
    trial.play_out(clean, target, limits).verdict is :skipped(some(misgiving))
      and misgiving.kind == kind
  }
}

// Plays each of one request's trials, and adds it to the report.
pub fn play_all<H: Handler>(
  edit outcome: Report,
  clean: [Exchange<H>],
  target: Size,
  limits: Limits,
  delays: [Duration],
) {
  claim outcome.failed >= old outcome.failed
  claim (outcome.failed > old outcome.failed) == has_failure(clean, target, limits, delays)
  claim (outcome.passed != old outcome.passed) == has_pass(clean, target, limits, delays)
  claim outcome.findings.is_empty()
    == ((old outcome.findings).is_empty() and outcome.failed == old outcome.failed)

  // The request gets a doubt of each kind that its trials raise, and no doubt is dropped.
  claim (old outcome.doubts).is_prefix_of(outcome.doubts)
  claim every kind: DoubtKind {
    has_doubt(outcome.doubts, clean[target].request.key, kind)
      == (has_doubt(old outcome.doubts, clean[target].request.key, kind)
        or raises(plan(clean, target, limits, delays), clean, target, limits, kind))
  }

  // Delays hide no failure or doubt that the trials without them have.
  claim if has_failure(clean, target, limits, []) { outcome.failed > old outcome.failed }
  claim every kind: DoubtKind {
    if raises(plan(clean, target, limits, []), clean, target, limits, kind) {
      has_doubt(outcome.doubts, clean[target].request.key, kind)
    }
  }

  trials = plan(clean, target, limits, delays)
  for at, trial in trials {
    // The report shows each kind of verdict that the trials so far have had.
    invariant (outcome.failed > old outcome.failed)
      == any done in trials[..at] { done.play_out(clean, target, limits).verdict is :failed(_) }

    // That goes for a pass too.
    invariant (outcome.passed > old outcome.passed)
      == any done in trials[..at] { done.play_out(clean, target, limits).verdict is :passed }
    invariant every kind: DoubtKind {
      has_doubt(outcome.doubts, clean[target].request.key, kind)
        == (has_doubt(old outcome.doubts, clean[target].request.key, kind)
          or raises(trials[..at], clean, target, limits, kind))
    }

    match trial.play_out(clean, target, limits).verdict {
      :passed => outcome.passed += 1
      :skipped(misgiving) => {
        outcome.skipped += 1
        if misgiving is some(raised) {
          trial.keep_doubt(edit outcome.doubts, raised, clean, target, limits)
        }
      }
      :failed(problems) => {
        outcome.failed += 1
        trial.keep_finding(edit outcome.findings, problems, clean, target, limits)
      }
    }
  }
}

// Adds a failed trial to the findings, if it shows a harm that's new for its request.
fn Trial.keep_finding<H: Handler>(
  self,
  edit findings: List<Finding>,
  problems: [Problem],
  clean: [Exchange<H>],
  target: Size,
  limits: Limits,
) {
  claim findings.is_empty() == ((old findings).is_empty() and problems.is_empty())

  key = clean[target].request.key
  if not is_news(findings, key, problems) { return }
  (scenario, trace) = @explain(clean, target, limits)
  findings.push(Finding { key, scenario, problems, trace })
}

// Adds a skipped trial to the doubts, if it's its request's first of that kind.
fn Trial.keep_doubt<H: Handler>(
  self,
  edit doubts: List<Doubt>,
  misgiving: Misgiving,
  clean: [Exchange<H>],
  target: Size,
  limits: Limits,
) {
  claim (old doubts).is_prefix_of(doubts)
  claim every kind: DoubtKind {
    has_doubt(doubts, clean[target].request.key, kind)
      == (has_doubt(old doubts, clean[target].request.key, kind) or kind == misgiving.kind)
  }

  key = clean[target].request.key
  if has_doubt(doubts, key, misgiving.kind) { return }
  (scenario, trace) = @explain(clean, target, limits)
  doubts.push(Doubt { kind: misgiving.kind, key, scenario, problems: misgiving.problems, trace })
}

// Plays a trial again, and returns its scenario and its steps. Recording those is too slow to do
// for every trial.
fn Trial.explain<H: Handler>(
  self,
  clean: [Exchange<H>],
  target: Size,
  limits: Limits,
) -> (Text, List<Text>) {
  replay = @play_out(clean, target, limits, is_traced: true).replay
  trace = replay.trace() else panic("the trial was traced")
  (@scenario(clean, target, replay.has_sent_extra_copy), trace)
}
