// Puts what a handler did into words.

import ./handler { Step, WorkerStep }
import ./states { State, changed_names, show_value }

pub fn describe_step<Stage: Owned, Reply: Owned + Shown, Effect: Shown>(
  effects: [Effect],
  before: State,
  after: State,
  step: Step<Stage, Reply>,
) -> Text {
  var actions = describe_actions(effects, before, after)
  match step {
    :next(_) => if actions.is_empty() { actions.push("goes on") }
    :reply(reply) => actions.push("replies {reply}")
    :refuse => actions.push("refuses")
    :busy => actions.push("says it's busy")
    :wait => actions.push("waits")
  }

  actions.join(", ")
}

pub fn describe_work<Stage: Owned, Effect: Shown>(
  effects: [Effect],
  before: State,
  after: State,
  step: WorkerStep<Stage>,
) -> Text {
  var actions = describe_actions(effects, before, after)
  match step {
    :next(_) => if actions.is_empty() { actions.push("goes on") }
    :done => actions.push("is done")
    :busy => actions.push("says it's busy")
    :wait => actions.push("waits")
  }

  actions.join(", ")
}

fn describe_actions<Effect: Shown>(effects: [Effect], before: State, after: State) -> List<Text> {
  effects.map(effect => "emits {effect}") + describe_changes(before, after)
}

pub fn describe_crash(before: State, after: State) -> Text {
  (["the handler crashes and restarts"] + describe_changes(before, after)).join(", ")
}

fn describe_changes(before: State, after: State) -> List<Text> {
  changed_names(before, after).map(name => {
    if after.has(name) { "sets {name} to {show_value(after, name)}" } else { "removes {name}" }
  })
}
