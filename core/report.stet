// What a check found.

import ./judge { Harm, Problem }

// A trial that went wrong.
pub data Finding {
  // The request that was disturbed, and how.
  key: Text,
  scenario: Text,
  problems: List<Problem>,
  // A line for each step, from when that request was first sent.
  trace: List<Text>,
}

pub data Report {
  passed: Int = 0,
  failed: Int = 0,
  // Trials that couldn't be played out, because the memory period ended or the handler rightly made
  // others wait for a stalled attempt, and those in which a late retry may rightly have changed
  // things.
  skipped: Int = 0,
  // For each request and each kind of harm, the first trial that showed it.
  findings: List<Finding> = [],
}

pub fn Report.is_safe(self) -> Bool { @failed == 0 }

// Whether any trial showed this harm.
pub fn Report.has(self, harm: Harm) -> Bool { @findings.any(finding => finding.has(harm)) }

pub fn Finding.has(self, harm: Harm) -> Bool { @problems.any(problem => problem.harm == harm) }

// Whether these problems include a harm that isn't yet known for this request.
pub fn is_news(findings: [Finding], key: Str, problems: [Problem]) -> Bool {
  problems.any(
    problem => not findings.any(finding => finding.key == key and finding.has(problem.harm))
  )
}

pub Finding is Shown {
  fn text(self) -> Text {
    var text = "{@key}: {@scenario}"
    for problem in @problems {
      text.add("\n  {problem.harm.name.replace("_", " ")}: {problem.detail}")
    }

    for line in @trace { text.add("\n    {line}") }
    text
  }
}

pub Report is Shown {
  fn text(self) -> Text {
    verdict = if @is_safe() { "Safe" } else { "Not safe" }
    var text =
      "{verdict} to send twice. Trials: {@passed} passed, {@failed} failed, {@skipped} skipped."
    for finding in @findings { text.add("\n\n{finding}") }
    text
  }
}
