// Checks the doubts about answered late retries, in every mix of outcomes and on generated scripts.

import sendtwice { Call, Handler, Request, State, Step, check }
import ./handlers/checkout { Checkout, GatewayKey, Wallet }
import ./handlers/grocer { Ask, Gateway, Grocer }
import ./helpers/reports { doubts_of }
import ./helpers/scripts { Hours, Lines, script_of, script_with }

// A late retry gets the clean run's number by arrival, and the reordered run's by finish.
type Numbering = unnumbered | by_arrival | by_finish | by_both

// Gives a request a ticket in its first step. In its second, it numbers a reply, a mail and a
// value.
data Counter {
  reply: Numbering,
  mail: Numbering,
  value: Numbering,
  tickets: Map<Text, Int> = Map(),
  replies: Map<Text, Text> = Map(),
  values: State = Map(),
}

Counter is Handler {
  Body = Text
  Reply = Text
  Effect = Text
  Stage = Bool

  first_stage = false

  fn step(edit self, edit call: Call<Text, Text>, has_ticket: Bool) -> Step<Bool, Text> {
    if call.body != call.key { return :refuse }
    if @replies.get(call.key) is some(reply) { return :reply(reply) }
    ticket = @tickets.get_or_insert(call.key, @tickets.size + 1)
    if not has_ticket { return :next(true) }

    place = @replies.size + 1
    call.emit("mail {call.key} {number(@mail, ticket, place)}")
    @values[call.key] = number(@value, ticket, place)
    @replies[call.key] = number(@reply, ticket, place)
    :reply(@replies[call.key])
  }

  fn state(self) -> State { @values }
}

fn number(numbering: Numbering, ticket: Int, place: Int) -> Text {
  match numbering {
    :unnumbered => "-"
    :by_arrival => "{ticket}"
    :by_finish => "{place}"
    :by_both => "{ticket}/{place}"
  }
}

const pair: List<Request<Text>> = [Request { key: "a", body: "a" }, Request { key: "b", body: "b" }]

test "a late retry is a doubt unless its replies, effects and state are all one run's" {
  parts = [each(Numbering.all), each(Numbering.all), each(Numbering.all)]
  is_as_clean = parts.all(part => part is :unnumbered | :by_arrival)
  is_as_reordered = parts.all(part => part is :unnumbered | :by_finish)

  report = check(Counter { reply: parts[0], mail: parts[1], value: parts[2] }, pair, memory: 1h)
  expect report.is_safe()
  expect report.doubts.size == if is_as_clean or is_as_reordered { 0 } else { 1 }
}

test "a doubt lists each reply, effect and value that isn't the clean run's" {
  report = check(Counter { reply: :by_finish, mail: :by_finish, value: :by_both }, pair, memory: 1h)
  expect doubts_of(report) == [
    "a: the handler crashes after step 1, and it's sent again after b",
    "changed_reply: a got the reply 2, and not 1",
    "changed_reply: b got the reply 1, and not 2",
    "missing_effect: mail a 1 happened 0 times, and not 1",
    "missing_effect: mail b 2 happened 0 times, and not 1",
    "unexpected_effect: mail b 1 happened 1 time, and not 0",
    "unexpected_effect: mail a 2 happened 1 time, and not 0",
    `wrong_state: a is "1/2", and not "1/1"`,
    `wrong_state: b is "2/1", and not "2/2"`,
  ]
}

// One attempt at the request in that position, which may crash after some steps.
data Sending { position: Int, at: Duration, crashes_after: Int? = none }

data Ending { replies: Map<Text, Text> = Map(), effects: List<Text> = [], state: State = Map() }

// Plays attempts by hand, for a handler that never blocks them.
fn play<H: Handler>(take handler: H, script: [Request<H.Body>], sendings: [Sending]) -> Ending {
  var ending = Ending {}
  for sending in sendings {
    request = script[sending.position]
    var call = Call<H.Body, H.Effect>.new(request.key, request.body, sending.at)
    var stage = H.first_stage
    for _ in 0..(sending.crashes_after else 9) {
      match handler.step(edit call, stage) {
        :next(next) => stage = next
        :reply(reply) => {
          ending.replies[request.key] = "{reply}"
          break
        }
        else => panic("nothing is in this attempt's way")
      }
    }

    if sending.crashes_after is not none { handler.restart() }
    ending.effects.append(call.effects.map(effect => "{effect}"))
  }

  Ending { ..ending, effects: ending.effects.sorted(), state: handler.state() }
}

// Whether a crash in the target, and a retry at any of the promised times, ends as neither run
// does.
fn can_surprise<H: Handler>(
  handler: H,
  script: [Request<H.Body>],
  target: Size,
  memory: Duration,
) -> Bool {
  var clean = List<Sending>(), now = 0s
  for position, request in script {
    now += request.pause
    clean.push(Sending { position, at: now })
  }

  end = clean[target].at + memory
  clean.retain(sending => sending.at < end)
  var retries = List<(Int, Duration)>()
  for last in target + 1..clean.size { retries.push((last, clean[last].at)) }
  retries.push((clean.size - 1, end - 1us))

  for (last, at) in retries {
    before = copy clean[..target]
    behind = clean[target + 1..last + 1] + [Sending { position: target, at }]
    runs = [play(handler, script, clean[..last + 1]), play(handler, script, before + behind)]
    for steps in 1..=3 {
      crash = Sending { ..clean[target], crashes_after: steps }
      if not runs.has(play(handler, script, before + [crash] + behind)) { return true }
    }
  }

  false
}

fn expect_to_be_told<H: Handler>(handler: H, script: [Request<H.Body>], memory: Duration) {
  report = check(handler, script, memory)
  for target, request in script {
    has_doubt = report.doubts.any(doubt => doubt.key == request.key)
    if can_surprise(handler, script, target, memory) {
      expect has_doubt or report.findings.any(finding => finding.key == request.key)
    } else {
      expect not has_doubt
    }
  }
}

test "I'm told of each late retry that ends as neither run does, whatever the prices" (
  lines: Lines,
  gateway: Gateway,
  hours: Hours,
) {
  script = script_with<Ask>(lines, 1h, :order(99), line => {
    if line.is_payment { :order(line.value) } else { :set_price(line.value) }
  })

  expect_to_be_told(Grocer { gateway }, script, hours * 1h)
}

test "I'm told of each late retry that ends as neither run does, whoever gets a receipt or money" (
  lines: Lines,
  gateway_key: GatewayKey,
  numbers_first: Bool,
  mails: Bool,
  balance: Hours,
  hours: Hours,
) {
  script = script_of(lines, 1h)
  expect_to_be_told(Checkout { gateway_key, numbers_first, mails }, script, hours * 1h)
  expect_to_be_told(Wallet { balance }, script, hours * 1h)
}
