// Tries generated workers that move a request's record about, and puts a quirk in each place.

import sendtwice { Harm, Report, check }
import ./handlers/pipeline { Pipeline, Quirk }
import ./helpers/scripts { Lines, Small, script_of }

type Waits = List<Small> where 1 <= it.size <= 4

fn check_pipeline(lines: Lines, waits: Waits, quirk: Quirk, odd_place: Int) -> Report {
  pipeline = Pipeline { waits: waits.map(wait => wait * 1s), quirk, odd_place }
  check(pipeline, script_of(lines), memory: 1h)
}

test "harm to a copy or to altered contents is found, wherever the worker has got to" (
  lines: Lines,
  waits: Waits,
  place: Small,
) {
  (quirk, harm) =
    each((Quirk.charges_a_copy, Harm.doubled_effect), (:accepts_other_contents, :accepted_reuse))

  report = check_pipeline(lines, waits, quirk, place % (waits.size + 1))
  expect report.findings.map(finding => finding.key) == script_of(lines).map(request => request.key)
  expect report.findings.all(finding => finding.problems.all(problem => problem.harm == harm))
}

test "copies and altered contents may be kept waiting anywhere that the worker moves on from" (
  lines: Lines,
  waits: Waits,
  place: Small,
) {
  report = check_pipeline(lines, waits, each(Quirk.waits, :says_busy), place % waits.size)
  expect report.is_safe() and report.doubts == []
}
