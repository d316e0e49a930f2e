import sendtwice { Report, Request, check }
import ./handlers/till { Flaw, Order, Till, day }
import ./helpers/reports { first_finding }

fn check_till(flaw: Flaw) -> Report { check(Till(flaw), day, memory: 24h) }

test "a sound handler passes, though two of its requests have the same effect" {
  report = check_till(:sound)
  expect report.is_safe() and report.findings.is_empty() and report.passed > 0
}

test "every flaw is found" {
  flaw = each(Flaw.all)
  report = check_till(flaw)
  expect report.is_safe() == (flaw == :sound)
  expect report.findings.is_empty() == (flaw == :sound)
}

test "a handler that ignores keys doubles its effects" {
  expect first_finding(check_till(:ignores_keys), "a") == [
    "its reply is lost, and it's sent again at once",
    "changed_reply: a got the reply receipt 2, and not receipt 1",
    "doubled_effect: charge 5 happened 2 times, and not 1",
    `wrong_state: paid is "10", and not "5"`,
  ]
}

test "a key that's pushed out by the next one shows after that request" {
  report = check_till(:remembers_only_the_latest)
  expect first_finding(report, "a")[0] == "its reply is lost, and it's sent again after b"
  expect report.has(:doubled_effect) and first_finding(report, "d").is_empty()
}

test "a duplicate has to get the first reply" {
  expect first_finding(check_till(:says_already_done), "a")[1..]
    == ["changed_reply: a got the reply already done, and not receipt 1"]
  expect first_finding(check_till(:refuses_exact_copies), "a")[1..]
    == ["changed_reply: a was refused, and didn't get the reply receipt 1"]
}

test "an effect that only duplicates have is found" {
  expect first_finding(check_till(:mails_each_copy), "a")[1..]
    == ["unexpected_effect: mail happened 1 time, and not 0"]
}

test "harm that only shows in a later request is found" {
  expect first_finding(check_till(:counts_each_copy), "a")[1..]
    == ["changed_reply: b got the reply receipt 3, and not receipt 2"]
}

test "a duplicate that never ends is reported" {
  expect first_finding(check_till(:spins_on_a_copy), "a")[1..]
    == ["no_answer: a was still running after 1000 steps (max_steps)"]
}

test "a harm is reported once for each request" {
  report = check_till(:says_already_done)
  expect report.findings.map(finding => finding.key) == ["a", "b", "c", "d"]
  expect report.failed > 4
}

test "a write that's harmless at once is found to overwrite newer work" {
  expect first_finding(check_till(:stores_each_copy), "b") == [
    "its reply is lost, and it's sent again after d",
    `overwrote_newer_work: address is "Oak St", as b left it, and not "Elm St", as d left it`,
  ]
}

test "an overwrite is found even if a later request covers it up" {
  script = day + [Request { key: "e", body: Order.move_to("Oak St") }]
  report = check(Till(:stores_each_copy), script, memory: 24h)
  expect first_finding(report, "b")[0] == "its reply is lost, and it's sent again after d"
}

test "a key that only survives one duplicate is found by a second" {
  report = check_till(:forgets_after_one_copy)
  expect first_finding(report, "a")[0].ends_with(", and then one more copy arrives")
  expect report.has(:doubled_effect)
}
