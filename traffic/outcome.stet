// What has become of a call.

// A call has survived if it's completed. Each way of ending comes with its time.
pub type Outcome =
  | not_started
  | in_progress
  // It reached the end of its duration, however badly it broke up.
  | completed(Duration)

// How many of the scenario's calls have each outcome so far.
pub data OutcomeReport { not_started: Int = 0, in_progress: Int = 0, completed: Int = 0 }
