// What has become of a call.

import /scenario { Time }

// A call has survived if it's completed. Each way of ending comes with its time.
pub type Outcome =
  | not_started
  | in_progress
  // It reached the end of its duration, however badly it broke up.
  | completed(Time)
  // It didn't fit in the budget when it was to start.
  | blocked(Time)
  // It was in progress, and no longer fit once traffic moved or a call of higher rank started.
  | cut(Time)
  // Its caller's patience ran out.
  | hung_up(Time)

// When the call was stopped short of its duration, or none if it wasn't.
pub fn Outcome.stopped_at(self) -> Time? {
  match self {
    :not_started | :in_progress | :completed(_) => none
    :blocked(at) | :cut(at) | :hung_up(at) => at
  }
}

// How many of the scenario's calls have each outcome so far.
pub data OutcomeReport {
  not_started: Int = 0,
  in_progress: Int = 0,
  completed: Int = 0,
  blocked: Int = 0,
  cut: Int = 0,
  hung_up: Int = 0,
}

pub fn OutcomeReport.add(edit self, outcome: Outcome, calls: Int) {
  match outcome {
    :not_started => @not_started += calls
    :in_progress => @in_progress += calls
    :completed(_) => @completed += calls
    :blocked(_) => @blocked += calls
    :cut(_) => @cut += calls
    :hung_up(_) => @hung_up += calls
  }
}

pub spec fn OutcomeReport.agrees_with(self, outcomes: [Outcome]) -> Bool {
  @not_started == outcomes.count(outcome => outcome is :not_started)
    and @in_progress == outcomes.count(outcome => outcome is :in_progress)
    and @completed == outcomes.count(outcome => outcome is :completed(_))
    and @blocked == outcomes.count(outcome => outcome is :blocked(_))
    and @cut == outcomes.count(outcome => outcome is :cut(_))
    and @hung_up == outcomes.count(outcome => outcome is :hung_up(_))
}
