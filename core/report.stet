// What a check found.

import ./judge { Harm, Problem }

// A trial that went wrong.
pub data Finding {
  // The request that was disturbed, and how.
  key: Text,
  scenario: Text,
  problems: List<Problem>,
  // A line for each step, from when that request was first sent.
  trace: List<Text>,
}

pub type DoubtKind =
  | unlike_both_runs  // A late retry ended as neither the clean run nor the reordered run does.
  | unanswered_retry  // One had more than half of the period, and was never answered.
  | unanswered_reuse  // So did altered contents that were sent after a crash.

// A trial that was skipped, but whose outcome only the handler's author can judge.
pub data Doubt {
  kind: DoubtKind,
  // The rest are as in a finding, though the problems may be harmless.
  key: Text,
  scenario: Text,
  problems: List<Problem>,
  trace: List<Text>,
}

pub data Report {
  passed: Int = 0,
  failed: Int = 0,
  // Trials that found no problem, but couldn't be played out or fairly judged. The period ended, or
  // someone rightly waited for what the trial was holding up, or a late retry may rightly have
  // changed things, or a later request would have differed just for being sent late.
  skipped: Int = 0,
  // For each request and each kind of harm, the first trial that showed it.
  findings: List<Finding> = [],
  // For each request and each kind of doubt, the first trial that raised it.
  doubts: List<Doubt> = [],
}

pub fn Report.is_safe(self) -> Bool { @failed == 0 }

// Whether any trial showed this harm.
pub fn Report.has(self, harm: Harm) -> Bool { @findings.any(finding => finding.has(harm)) }

pub fn Finding.has(self, harm: Harm) -> Bool { @problems.any(problem => problem.harm == harm) }

// Whether these problems include a harm that isn't yet known for this request.
pub fn is_news(findings: [Finding], key: Str, problems: [Problem]) -> Bool {
  problems.any(
    problem => not findings.any(finding => finding.key == key and finding.has(problem.harm))
  )
}

pub fn has_doubt(doubts: [Doubt], key: Str, kind: DoubtKind) -> Bool {
  doubts.any(doubt => doubt.key == key and doubt.kind == kind)
}

pub Finding is Shown {
  fn text(self) -> Text { show_trial("{@key}: {@scenario}", @problems, @trace) }
}

pub Doubt is Shown {
  fn text(self) -> Text {
    show_trial("Doubt about {@key}: {@scenario}", @problems, @trace)
  }
}

fn show_trial(heading: Str, problems: [Problem], trace: [Text]) -> Text {
  var text = Text(heading)
  for problem in problems {
    text.add("\n  {problem.harm.name.replace("_", " ")}: {problem.detail}")
  }

  for line in trace { text.add("\n    {line}") }
  text
}

pub Report is Shown {
  fn text(self) -> Text {
    verdict = if @is_safe() { "Safe" } else { "Not safe" }
    var text =
      "{verdict} to send twice. Trials: {@passed} passed, {@failed} failed, {@skipped} skipped."
    if not @doubts.is_empty() { text.add(" {@doubts.size.with_noun("doubt", "doubts")}.") }
    for finding in @findings { text.add("\n\n{finding}") }
    for doubt in @doubts { text.add("\n\n{doubt}") }
    text
  }
}
