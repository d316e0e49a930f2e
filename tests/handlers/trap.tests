// A handler that's sound, except for one fault when its steps come in one exact order.

import sendtwice { Call, Handler, Report, Request, State, Step, check }

pub type Fault =
  | charges_again
  | changes_state
  | replies_wrongly
  | refuses
  | spins
  | hangs
  | charges_and_hangs
  | forgets_to_charge

type Stage = first | second | spinning | hanging

// Takes two steps, and charges in the second. In `order`, "a1" is the first step for the key a,
// "ax" is a step for its altered contents, and "!" marks a step in the last minute of the hour.
pub data Trap {
  order: Text,
  fault: Fault,
  // Whether other requests wait until a has been sent.
  needs_order: Bool = false,
  seen: List<Text> = [],
  charged: Set<Text> = Set(),
  is_damaged: Bool = false,
}

pub Trap is Handler {
  Body = Text
  Reply = Bool
  Effect = Text
  Stage = Stage

  first_stage = :first

  fn step(edit self, edit call: Call<Text, Text>, stage: Stage) -> Step<Stage, Bool> {
    if stage == :spinning { return :next(:spinning) }
    if stage == :hanging { return :wait }
    if @needs_order and call.key != "a" and not @seen.has("a1") { return :wait }

    is_altered = call.body != call.key
    name: Text = if is_altered { "{call.key}x" } else { "{call.key}{Int(stage) + 1}" }
    @seen.push(if call.now > 59m { "{name}!" } else { name })
    if @seen.join(" ") == @order and @spring(edit call) is some(step) { return step }

    if is_altered { return :refuse }
    if stage == :first { return :next(:second) }
    if not @charged.has(call.key) { call.emit("charge") }
    @charged.add(call.key)
    :reply(true)
  }

  fn state(self) -> State { Map.of_pairs([("damaged", "{@is_damaged}")]) }

  fn restart(edit self) { @seen.push("crash") }
}

// Returns none if the step is to go on as usual.
fn Trap.spring(edit self, edit call: Call<Text, Text>) -> Step<Stage, Bool>? {
  match @fault {
    :charges_again => call.emit("charge")
    :changes_state => @is_damaged = true
    :forgets_to_charge => @charged.add(call.key)
    :replies_wrongly => return :reply(false)
    :refuses => return :refuse
    :spins => return :next(:spinning)
    :hangs => return :next(:hanging)
    :charges_and_hangs => {
      call.emit("charge")
      return :next(:hanging)
    }
  }

  none
}

// Checks requests with those keys, which come `pause` apart.
pub fn check_trap(trap: Trap, keys: [Str] = ["a", "b"], pause: Duration = 1s) -> Report {
  var script = keys.map(key => Request { key: Text(key), body: Text(key), pause })
  script[0].pause = 0s
  check(trap, script, memory: 1h)
}
