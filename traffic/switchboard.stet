// Keeps each call's outcome.

import ./outcome { Outcome, OutcomeReport }
import /scenario { Call, Time }

pub data Booking { outcome: Outcome = :not_started }

pub type Switchboard {
  // One for each call, by its position in the scenario.
  pub readonly bookings: List<Booking>,
}

pub fn Switchboard.new(calls: [Call]) -> Switchboard {
  Switchboard { bookings: List.filled(calls.size, Booking {}) }
}

pub fn Switchboard.outcome(self, position: Size) -> Outcome { @bookings[position].outcome }

pub fn Switchboard.start(edit self, position: Size) {
  require @outcome(position) is :not_started

  @bookings[position].outcome = :in_progress
}

pub fn Switchboard.complete(edit self, position: Size, now: Time) {
  require @outcome(position) is :in_progress

  @bookings[position].outcome = :completed(now)
}

pub fn Switchboard.report(self) -> OutcomeReport {
  var report = OutcomeReport {}
  for booking in @bookings {
    match booking.outcome {
      :not_started => report.not_started += 1
      :in_progress => report.in_progress += 1
      :completed(_) => report.completed += 1
    }
  }

  report
}
