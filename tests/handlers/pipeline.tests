// A till that charges in one step, and whose worker then moves the charge through some places.

import sendtwice { Call, Handler, State, Step, Worker, WorkerCall, WorkerStep }

// What happens to a request for a known key, while its charge is in an odd place.
pub type Quirk = charges_a_copy | accepts_other_contents | waits | says_busy

pub type Mover = moves

Mover is Worker { first_stage = :moves }

data Charge { body: Int, moved_at: Duration, moves: Int = 0 }

pub data Pipeline {
  // How long after the one before it each move is due.
  waits: List<Duration>,
  quirk: Quirk? = none,
  // The number of moves that take a charge to the first odd place, and how many there are in a row.
  odd_place: Int = 0,
  odd_places: Int = 1,
  charges: Map<Text, Charge> = Map(),
}

pub Pipeline is Handler {
  Body = Int
  Reply = Text
  Effect = Text
  Stage = Int
  WorkerStage = Mover

  first_stage = 1

  fn step(edit self, edit call: Call<Int, Text>, _stage: Int) -> Step<Int, Text> {
    if not @charges.has(call.key) { call.emit("charge {call.body}") }
    charge = @charges.get_or_insert(call.key, Charge { body: call.body, moved_at: call.now })
    if 0 <= charge.moves - @odd_place < @odd_places and @quirk is some(quirk) {
      match quirk {
        :charges_a_copy => if charge.body == call.body { call.emit("charge {call.body}") }
        :accepts_other_contents => return :reply("ok")
        :waits => return :wait
        :says_busy => return :busy
      }
    }

    if charge.body == call.body { :reply("ok") } else { :refuse }
  }

  fn work(edit self, edit call: WorkerCall<Text>, _stage: Mover) -> WorkerStep<Mover> {
    key = @charges.keys().first_where(key => @charges[key].moves < @waits.size) else return :done
    edit charge = @charges[key]
    if call.now < charge.moved_at + @waits[charge.moves] { return :wait }
    charge.moves += 1
    charge.moved_at = call.now
    :next(:moves)
  }

  fn state(self) -> State { Map() }
}
