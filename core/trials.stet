// The ways in which a request is disturbed: which are tried, and how each is played.

import ./clean { Exchange, last_in_time }
import ./handler { Handler }
import ./judge { Problem }
import ./replay { Failed, Replay, Unfair }
import ./run { Endless, TooLate }

// `after` is the position of the last request that's answered before the duplicate arrives, and
// `steps` is how many the original takes before it's disturbed.
pub type Trial = resent(after: Size) | resent_at_last_moment | crashed(steps: Int)

// A trial is skipped if it turns out that it can't be played fairly.
pub type Verdict = passed | failed(List<Problem>) | skipped

// Lists the trials for one request, with the simplest first.
pub fn plan<H: Handler>(clean: [Exchange<H>], target: Size) -> List<Trial> {
  last = last_in_time(clean, target)
  var trials = List<Trial>()
  for after in target..=last { trials.push(:resent(after)) }
  trials.push(:resent_at_last_moment)
  for steps in 1..=clean[target].steps { trials.push(:crashed(steps)) }
  trials
}

pub fn Trial.describe<H: Handler>(self, clean: [Exchange<H>], target: Size) -> Text {
  match self {
    :resent(after) => "its reply is lost, and it's sent again {when(clean, target, after)}"
    :resent_at_last_moment =>
      "its reply is lost, and it's sent again just before the memory period ends"
    :crashed(steps) => "the handler crashes after step {steps}, and it's sent again at once"
  }
}

fn when<H: Handler>(clean: [Exchange<H>], target: Size, after: Size) -> Text {
  if after == target { "at once" } else { "after {clean[after].request.key}" }
}

pub fn Trial.verdict<H: Handler>(self, edit replay: Replay<H>) -> Verdict {
  @play(edit replay) catch e {
    return match e {
      Failed(failed) => :failed(failed.problems)
      TooLate(_) | Unfair(_) => :skipped
      Endless(endless) => :failed([
        Problem {
          harm: :no_answer,
          detail: "{endless.key} was still running after {endless.max_steps} steps (max_steps)",
        },
      ])
    }
  }

  :passed
}

fn Trial.play<H: Handler>(self, edit replay: Replay<H>) {
  match self {
    :resent(after) => {
      replay.send_copy()
      replay.send_through(after)
      replay.send_copy()
    }
    :resent_at_last_moment => {
      replay.send_copy()
      replay.go_to_last_moment()
      replay.send_copy()
    }
    :crashed(steps) => {
      replay.crash_after(steps)
      replay.send_copy()
    }
  }

  replay.compare()

  // A plain resend goes without, so that harm from one late copy is shown by the trial that sends
  // just that.
  if self is not :resent(_) { replay.send_extra_copy() }
  replay.send_rest()
}
