// The simplest sound handler: in one step, it charges a new key and records its body.

import sendtwice { Call, Handler, State, Step }

pub data PlainTill { forgets_in_a_crash: Bool = false, bodies: Map<Text, Int> = Map() }

pub PlainTill is Handler {
  Body = Int
  Reply = Text
  Effect = Text
  Stage = Int

  first_stage = 1

  fn step(edit self, edit call: Call<Int, Text>, _stage: Int) -> Step<Int, Text> {
    if @bodies.get(call.key) is some(body) {
      return if body == call.body { :reply("ok") } else { :refuse }
    }

    call.emit("charge {call.body}")
    @bodies[call.key] = call.body
    :reply("ok")
  }

  fn state(self) -> State { Map.of_pairs(@bodies.map((key, body) => (key, "{body}"))) }

  fn restart(edit self) {
    if @forgets_in_a_crash { @bodies.clear() }
  }
}
