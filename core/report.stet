// What a check found.

import ./judge { Harm, Problem }

// A trial that went wrong.
pub data Finding {
  // The request that was disturbed, and how.
  key: Text,
  scenario: Text,
  problems: List<Problem>,
}

pub data Report {
  passed: Int = 0,
  failed: Int = 0,
  // Trials that could not be played out within the memory period.
  skipped: Int = 0,
  // For each request and each kind of harm, the first trial that showed it.
  findings: List<Finding> = [],
}

pub fn Report.is_safe(self) -> Bool { @failed == 0 }

// Whether any trial showed this harm.
pub fn Report.has(self, harm: Harm) -> Bool { @findings.any(finding => finding.has(harm)) }

pub fn Finding.has(self, harm: Harm) -> Bool { @problems.any(problem => problem.harm == harm) }

// Whether these problems include a harm that isn't yet known for this request.
pub fn is_news(findings: [Finding], key: Str, problems: [Problem]) -> Bool {
  problems.any(
    problem => not findings.any(finding => finding.key == key and finding.has(problem.harm))
  )
}
