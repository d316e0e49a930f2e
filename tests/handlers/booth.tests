// A handler for one key, with a choice of what each step looks at before it goes on. Its last step
// bills an amount, finishes the key with its own body, and replies.

import sendtwice { Call, Handler, Report, Request, State, Step, check }
import ./wrappers { Staffed }

// The records whose contents a step compares with its own. If it finds a finished one, it answers.
pub type Look = at_none | at_finished | unless_lease_ran_out | at_any

data Record { body: Int, is_finished: Bool = false }

pub data Booth {
  // There's one for each step.
  looks: List<Look>,
  // The step that writes an unfinished record, over any other that's unfinished.
  records_at: Int? = none,
  // Whether that step takes a lease for 30s, and says busy while an unfinished key has a live one.
  is_leasing: Bool = false,
  // Whether it bills the draft, which is the first body to get past a step, and not its own.
  bills_draft: Bool = false,
  // A body that's refused where it would become the draft.
  wont_draft: Int? = none,
  // Whether the bill is a reported value. Otherwise it's a charge, which the gateway only makes
  // once for each amount.
  shows_bill: Bool = false,
  record: Record? = none,
  leased_until: Duration? = none,
  draft: Int? = none,
  billed: List<Int> = [],
}

pub Booth is Handler {
  Body = Int
  Reply = Text
  Effect = Text
  Stage = Int

  first_stage = 1

  fn step(edit self, edit call: Call<Int, Text>, stage: Int) -> Step<Int, Text> {
    has_run_out = @leased_until is some(end) and call.now >= end
    if @records_at == stage and @leased_until is not none and not has_run_out { return :busy }

    look = @looks[stage - 1]
    if @record is some(record) and look != :at_none {
      is_defended = look == :at_any or (look == :unless_lease_ran_out and not has_run_out)
      if record.body != call.body and (record.is_finished or is_defended) { return :refuse }
      if record.is_finished { return :reply("ok") }
    }

    if @records_at == stage and @record?.is_finished != true {
      @record = Record { body: call.body }
      if @is_leasing { @leased_until = call.now + 30s }
    }

    draft = @draft else call.body
    if draft == @wont_draft { return :refuse }
    @draft = draft
    if stage < @looks.size { return :next(stage + 1) }

    amount = if @bills_draft { draft } else { call.body }
    if not @shows_bill and not @billed.has(amount) { call.emit("charge {amount}") }
    @billed.push_unique(amount)
    @record = Record { body: call.body, is_finished: true }
    @leased_until = none
    :reply("ok")
  }

  fn state(self) -> State {
    if @shows_bill { Map.of_pairs([("billed", "{@billed.sum()}")]) } else { Map() }
  }

  fn restart(edit self) { @leased_until = none }
}

// Checks the request a, with that body and the altered body 9.
pub fn check_booth(booth: Booth, body: Int = 1, is_staffed: Bool = false) -> Report {
  script = [Request { key: "a", body, altered: [9] }]
  if is_staffed {
    check(Staffed { handler: booth }, script, 24h)
  } else {
    check(booth, script, 24h)
  }
}
