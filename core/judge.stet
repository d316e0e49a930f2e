// Decides what's wrong with what a trial saw.

import ./counts { Counts, copies, miscounts }
import ./run { Answer }

pub type Harm =
  | doubled_effect     // An effect happened more often than in the clean run.
  | unexpected_effect  // One happened that the clean run doesn't have there.
  | missing_effect     // One happened less often.
  | changed_reply
  | no_answer

pub data Problem { harm: Harm, detail: Text }

pub fn effect_problems<Effect: Key + Copy + Owned + Shown>(
  clean: [Effect],
  seen: [Effect],
) -> List<Problem> {
  claim result.is_empty() == every effect: Effect { copies(clean, effect) == copies(seen, effect) }

  miscounts(clean, seen).map((effect, counts) => Problem {
    harm: harm_of(counts),
    detail: "{effect} happened {counts.actual.with_noun("time", "times")}, and not {counts.expected}",
  })
}

fn harm_of(counts: Counts) -> Harm {
  if counts.actual < counts.expected { return :missing_effect }
  if counts.expected == 0 { :unexpected_effect } else { :doubled_effect }
}

pub fn reply_problem<Reply: Equal + Owned + Shown>(
  key: Str,
  clean: Reply,
  answer: Answer<Reply>,
) -> Problem? {
  claim (result is none) == (answer is :reply(reply) and reply == clean)

  detail = match answer {
    :reply(reply) if reply == clean => return none
    :reply(reply) => "{key} got the reply {reply}, and not {clean}"
    :refused => "{key} was refused, and didn't get the reply {clean}"
  }

  Problem { harm: :changed_reply, detail }
}
