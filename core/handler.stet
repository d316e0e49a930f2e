// What the user supplies: a handler that works in steps, and the requests to send it.

import ./states { State }

// One request of a script.
pub data Request<Body: Owned> {
  key: Text,
  body: Body,
  // How long before this one is sent, once the previous one is answered and any worker is done. The
  // first request's is counted from the start.
  pause: Duration = 1s,
  // Contents to reuse this key with, besides the script's other bodies. Near misses are best, since
  // they catch a handler that only compares some fields.
  altered: List<Body> = [],
}

// A handler is a value, which is copied so that each trial starts from the same place. It can't use
// ports, so a difference from the clean run can only come from the duplicates.
pub trait Handler: Copy + Owned {
  // A request's contents.
  type Body: Equal + Copy + Owned + Shown
  type Reply: Equal + Copy + Owned + Shown

  // Something that's done to the outside world, such as a charge or an e-mail.
  type Effect: Key + Copy + Owned + Shown

  // How far an attempt has got, and all that it holds in local variables.
  type Stage: Copy + Owned + Shown

  // The same for the background worker, if there is one.
  type WorkerStage: Worker = NoWorker

  const first_stage: Self.Stage

  // Does one piece of work that can't be interrupted, such as a transaction or an outside call.
  step(
    edit self,
    edit call: Call<Self.Body, Self.Effect>,
    stage: Self.Stage,
  ) -> Step<Self.Stage, Self.Reply> uses nothing

  // Does one such piece of the background worker's work.
  work(
    edit self,
    edit _call: WorkerCall<Self.Effect>,
    _stage: Self.WorkerStage,
  ) -> WorkerStep<Self.WorkerStage> uses nothing {
    :done
  }

  // The state that users care about, such as balances. Records of keys and locks are left out.
  state(self) -> State uses nothing

  // Called after a crash, to drop what the process only had in memory, such as its locks.
  restart(edit self) uses nothing {}
}

// How a step ends.
pub type Step<Stage: Owned, Reply: Owned> =
  | next(Stage)   // The attempt goes on from this stage.
  | reply(Reply)  // The answer, which may be an error such as "card declined".
  | refuse        // The key was already used with different contents.
  | busy          // The attempt ends, and the client is told to send the request again later.
  | wait          // The attempt is blocked, and tries this step again later.

// What a step is told, and where it reports its outside effects.
pub type Call<Body: Owned, Effect: Owned> {
  pub readonly key: Text,
  pub readonly body: Body,
  // The time since the script started. Steps themselves take no time.
  pub readonly now: Duration,
  pub readonly effects: List<Effect>,
}

pub fn Call.new(take key: Text, take body: Body, now: Duration) -> Call<Body, Effect> {
  Call { key, body, now, effects: [] }
}

// Reports an outside effect.
pub fn Call.emit(edit self, take effect: Effect) { @effects.push(effect) }

// The stages of a background worker. The first is given here and not in Handler, where it would
// need a default, and a worker whose author left it out would silently go unchecked.
pub trait Worker: Copy + Owned + Shown {
  // Only NoWorker has none.
  const first_stage: Self?
}

pub data NoWorker {}

NoWorker is Worker { first_stage = none }

// How a worker's step ends.
pub type WorkerStep<Stage: Owned> =
  | next(Stage)  // It goes on from this stage.
  | done         // Nothing is left to do, not even work that's leased or not yet due.
  | busy         // It starts over later.
  | wait         // It's blocked, and tries this step again later.

// What a worker's step is told, and where it reports its outside effects.
pub type WorkerCall<Effect: Owned> {
  // The time since the script started.
  pub readonly now: Duration,
  pub readonly effects: List<Effect>,
}

pub fn WorkerCall.new(now: Duration) -> WorkerCall<Effect> { WorkerCall { now, effects: [] } }

// Reports an outside effect.
pub fn WorkerCall.emit(edit self, take effect: Effect) { @effects.push(effect) }
