// Draws workers that finish abandoned orders, and works out from their steps alone which are sound.

import sendtwice { Harm, Report, Request, check }
import ./handlers/sales { Action, Lock, Sales }
import ./helpers/scripts { Lines, script_of }

type Actions = List<Action> where it.size <= 2
type Finish = Action where it is :close | :close_blindly | :mark_finished
data Steps { before: Actions, finish: Finish, after: Actions }
type Minutes = Int where 1 <= it <= 12

fn Steps.all(self) -> List<Action> { @before + [@finish] + @after }

// A sale of 0 could be counted twice unseen.
fn orders_of(lines: Lines) -> List<Request<Int>> {
  script_of(lines).map(request => Request { ..request, body: request.body + 1 })
}

fn harms_found(report: Report, key: Str) -> Set<Harm> {
  findings = report.findings.filter(finding => finding.key == key)
  Set.of(findings.flat_map(finding => finding.problems.map(problem => problem.harm)))
}

// Returns the harms that one crash or stall of this shop's worker can lead to, if no lock is for
// ever.
fn possible_harms(sales: Sales) -> Set<Harm> {
  var harms = Set<Harm>()
  at = sales.actions.find_where(action => action is not :charge | :add_sale)
    else panic("the worker finishes its orders")

  // Nobody comes back to an order that's marked as finished.
  if not sales.actions[..at].has(:charge) { harms.add(:missing_effect) }

  // The sale has to be counted just by the step that marks the order. That step has to look first,
  // unless a lock has kept out both the request and other workers.
  is_alone = sales.lock == :until_a_crash and sales.requests_wait and sales.worker_heeds_lock
  is_counted = sales.actions[at] == :close or (sales.actions[at] == :close_blindly and is_alone)
  others = sales.actions[..at] + sales.actions[at + 1..]
  if not is_counted or others.has(:add_sale) or others.has(:close_blindly) {
    harms.add(:wrong_state)
  }

  harms
}

test "each request is told of just the harms that its worker's steps can lead to" (
  lines: Lines,
  steps: Steps,
  worker_heeds_lock: Bool,
  requests_wait: Bool,
) {
  lock = each(Lock.no_lock, :for_30s, :until_a_crash)
  sales = Sales { actions: steps.all(), lock, worker_heeds_lock, requests_wait }
  script = orders_of(lines)
  report = check(sales, script, sales.memory)
  for request in script {
    // A lost sale is also called an overwrite, if the total happens to be as an older request left
    // it.
    var harms = harms_found(report, request.key)
    if sales.actions.has(:mark_finished) { harms.retain(harm => harm != :overwrote_newer_work) }
    expect harms == possible_harms(sales)
  }
}

test "a lock for ever leaves each request without an answer, unless the worker ignores it" (
  lines: Lines,
  steps: Steps,
  worker_heeds_lock: Bool,
  requests_wait: Bool,
) {
  sales = Sales { actions: steps.all(), lock: :for_ever, worker_heeds_lock, requests_wait }
  script = orders_of(lines)
  report = check(sales, script, sales.memory)
  for request in script {
    expect harms_found(report, request.key).has(:no_answer) == worker_heeds_lock
  }
}

test "a sound worker passes with any period, and no copy is sent after a period has ended" (
  lines: Lines,
  minutes: Minutes,
  requests_wait: Bool,
) {
  // The worker's first chance at an order may come just before the period ends, or never.
  memory = minutes * 1m + 10s
  lock = each(Lock.no_lock, :for_30s, :until_a_crash)
  sales = Sales { actions: [:charge, :close], lock, requests_wait, memory }
  report = check(sales, script_of(lines, unit: 2m), memory)
  expect report.findings == [] and report.doubts == []
}
