// Admits the calls that fit in the budget of the link in use, and keeps each call's outcome.

import ./outcome { Outcome, OutcomeReport }
import /scenario { Call, CallBudget, LinkName, Rank, Scenario, Time }

// Where a call stands when there isn't room for all.
pub data Place { rank: Rank, start: Time, position: Size }

pub data Booking { place: Place, need: Size, outcome: Outcome = :not_started }

pub type Switchboard {
  main_budget: CallBudget?,
  standby_budget: CallBudget?,
  // One for each call, by its position in the scenario.
  pub readonly bookings: List<Booking>,
  // What the calls in progress need, in bits a second.
  load: Int = 0,
  // The calls in progress, with the last in order on top. One that ends stays until it's popped.
  places: Heap<Place> = Heap(),
}

pub fn Switchboard.new(scenario: Scenario) -> Switchboard {
  Switchboard {
    main_budget: scenario.main.call_budget,
    standby_budget: scenario.standby.call_budget,
    bookings: List.filled_by(scenario.calls.size, position => {
      call = scenario.calls[position]
      Booking { place: Place { rank: call.rank, start: call.start, position }, need: call.need() }
    }),
  }
}

pub fn Switchboard.outcome(self, position: Size) -> Outcome { @bookings[position].outcome }

// The call counts as in progress, unless `apply_budget` blocks it later in this microsecond.
pub fn Switchboard.start(edit self, position: Size) {
  require @outcome(position) is :not_started

  @take_room(position)
}

pub fn Switchboard.complete(edit self, position: Size, now: Time) {
  require @outcome(position) is :in_progress

  @free_room(position, :completed(now))
}

pub fn Switchboard.hang_up(edit self, position: Size, now: Time) {
  require @outcome(position) is :in_progress

  @free_room(position, :hung_up(now))
}

pub fn Switchboard.fits(self, link: LinkName, more: Size = 0) -> Bool {
  budget = (if link is :main { @main_budget } else { @standby_budget }) else return true
  @load + more <= budget
}

// Takes the calls in order, and keeps each that fits beside those kept so far. That keeps all up
// to the first that doesn't fit, so this works from the back, and never looks at those.
pub fn Switchboard.apply_budget(edit self, link: LinkName, now: Time) {
  var set_aside = List<Place>()
  while not @fits(link) {
    place = @places.pop(is_behind) else panic("some call is using the budget")
    if @outcome(place.position) is :in_progress {
      @free_room(place.position, if place.start == now { :blocked(now) } else { :cut(now) })
      set_aside.push(place)
    }
  }

  for place in reverse set_aside {
    if @fits(link, @bookings[place.position].need) { @take_room(place.position) }
  }
}

fn Switchboard.take_room(edit self, position: Size) {
  edit booking = @bookings[position]
  booking.outcome = :in_progress
  @load += booking.need
  @places.push(booking.place, is_behind)
}

fn Switchboard.free_room(edit self, position: Size, outcome: Outcome) {
  edit booking = @bookings[position]
  booking.outcome = outcome
  @load -= booking.need
}

// The order is higher rank, then earlier start, then lower position.
fn is_behind(a: Place, b: Place) -> Bool {
  (-a.rank, a.start, a.position) > (-b.rank, b.start, b.position)
}

pub fn Switchboard.report(self) -> OutcomeReport {
  var report = OutcomeReport {}
  for booking in @bookings {
    match booking.outcome {
      :not_started => report.not_started += 1
      :in_progress => report.in_progress += 1
      :completed(_) => report.completed += 1
      :blocked(_) => report.blocked += 1
      :cut(_) => report.cut += 1
      :hung_up(_) => report.hung_up += 1
    }
  }

  report
}
