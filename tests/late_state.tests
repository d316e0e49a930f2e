// Late retries that give the right replies and effects, and leave the wrong state.

import sendtwice { Call, Handler, Request, State, Step, check }
import ./helpers/by_hand { attempt }
import ./helpers/reports { first_finding }
import ./helpers/scripts { Hours, Lines, script_of }

// How a ledger keeps a retry from taking the money again.
type Guard =
  | marks_the_entry  // This is sound.
  | remembers_the_latest_key
  | saves_the_new_balance

data Entry { cents: Int, new_balance: Int, is_debited: Bool = false, is_done: Bool = false }

// Makes an entry, takes the money, and counts the entry as done.
data Ledger {
  guard: Guard,
  balance: Int = 100,
  latest: Text = "",
  entries: Map<Text, Entry> = Map(),
}

Ledger is Handler {
  Body = Int
  Reply = Bool
  Effect = Text
  Stage = Int

  first_stage = 1

  fn step(edit self, edit call: Call<Int, Text>, stage: Int) -> Step<Int, Bool> {
    fresh = Entry { cents: call.body, new_balance: @balance - call.body }
    edit entry = @entries.get_or_insert(call.key, fresh)
    if entry.cents != call.body { return :refuse }
    if stage == 3 { entry.is_done = true }
    if entry.is_done { return :reply(true) }
    if stage == 1 { return :next(2) }

    match @guard {
      :marks_the_entry => if not entry.is_debited { @balance -= call.body }
      :remembers_the_latest_key => if @latest != call.key { @balance -= call.body }
      :saves_the_new_balance => @balance = entry.new_balance
    }

    entry.is_debited = true
    @latest = call.key
    :next(3)
  }

  fn state(self) -> State {
    done = @entries.count((_, entry) => entry.is_done)
    Map.of_pairs([("balance", "{@balance}"), ("done", "{done}")])
  }
}

const payments: List<Request<Int>> = [Request { key: "a", body: 30 }, Request { key: "b", body: 5 }]

test "a late retry that takes the money again is found" {
  expect first_finding(check(Ledger { guard: :remembers_the_latest_key }, payments, 1h), "a") == [
    "the handler crashes after step 2, and it's sent again after b",
    `wrong_state: balance is "35", and not "65"`,
  ]
}

test "a late retry that wipes out a newer payment is found" {
  expect first_finding(check(Ledger { guard: :saves_the_new_balance }, payments, 1h), "a") == [
    "the handler crashes after step 1, and it's sent again after b",
    `overwrote_newer_work: balance is "70", as a left it, and not "65", as b left it`,
  ]
}

// Whether a crash in the target, and a retry after the last of these, can leave the books wrong.
fn can_unbalance(guard: Guard, script: [Request<Int>], target: Size) -> Bool {
  [1, 2, 3].any(steps => {
    var ledger = Ledger { guard }
    for at, request in script {
      _ = attempt(edit ledger, request, steps: if at == target { steps } else { 3 })
    }

    _ = attempt(edit ledger, script[target])
    ledger.balance != 100 - script.sum(request => request.body)
  })
}

test "a request is reported exactly when some retry within the period unbalances the books" (
  lines: Lines,
  guard: Guard,
  hours: Hours,
) {
  script = script_of(lines, 1h)
  report = check(Ledger { guard }, script, memory: hours * 1h)
  for target, request in script {
    var can_harm = false
    for last in target..script.size {
      is_in_time = lines[target + 1..last + 1].sum(line => Int(line.pause)) < hours
      if is_in_time and can_unbalance(guard, script[..last + 1], target) { can_harm = true }
    }

    expect report.findings.any(finding => finding.key == request.key) == can_harm
  }
}
