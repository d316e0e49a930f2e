// Puts parts of a report into short lines for a test to compare.

import sendtwice { Problem, Report }

fn lines_of(problems: [Problem]) -> List<Text> {
  problems.map(problem => "{problem.harm.name}: {problem.detail}")
}

// Lists the first finding for a key: its scenario, and then its problems.
pub fn first_finding(report: Report, key: Str) -> List<Text> {
  finding = report.findings.first_where(finding => finding.key == key) else return []
  [finding.scenario] + lines_of(finding.problems)
}

// Lists the problems of all of a request's findings.
pub fn problems_of(report: Report, key: Str) -> List<Text> {
  report.findings
    .filter(finding => finding.key == key)
    .flat_map(finding => lines_of(finding.problems))
}

// Lists each doubt's key and scenario, and then its problems.
pub fn doubts_of(report: Report) -> List<Text> {
  report.doubts.flat_map(doubt => ["{doubt.key}: {doubt.scenario}"] + lines_of(doubt.problems))
}

// Returns how many trials passed, failed and were skipped.
pub fn counts(report: Report) -> (Int, Int, Int) { (report.passed, report.failed, report.skipped) }
