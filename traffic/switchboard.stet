// Admits the calls that fit in the budget of the link in use, and keeps each call's outcome.

import ./outcome { Outcome, OutcomeReport }
import /scenario { Call, CallBudget, LinkName, Rank, Scenario, Time }

// Where a call stands when there isn't room for all.
pub data Place { rank: Rank, start: Time, position: Size }

pub data Booking { place: Place, need: Size, outcome: Outcome = :not_started }

pub type Switchboard {
  pub readonly main_budget: CallBudget?,
  pub readonly standby_budget: CallBudget?,
  // One for each call, by its position in the scenario.
  pub readonly bookings: List<Booking>,
  // What the calls in progress need, in bits a second.
  load: Int = 0,
  pub readonly counts: OutcomeReport,
  // The calls in progress, with the last in order on top. One that ends stays until it's popped.
  places: Heap<Place> = Heap(),
}
  claim every method {
    @main_budget == old @main_budget and @standby_budget == old @standby_budget
  }
  claim every position, booking in @bookings { booking.place.position == position }
  claim @load == total_need(@bookings)
  claim @counts.agrees_with(@bookings.map(booking => booking.outcome))
  claim is_heap(@places.items(), is_behind)
  claim every place in @places.items() { @bookings.get(place.position)?.place == place }
  claim every booking in @bookings {
    if booking.outcome is :in_progress { @places.items().has(booking.place) }
  }

// What the calls in progress need.
pub spec fn total_need(bookings: [Booking]) -> Int {
  bookings.sum(booking => if booking.outcome is :in_progress { booking.need } else { 0 })
}

// What the calls in progress need, of those ahead of that place.
pub spec fn need_ahead(bookings: [Booking], place: Place) -> Int {
  bookings.sum(booking => {
    if booking.outcome is :in_progress and is_ahead(booking.place, place) {
      booking.need
    } else {
      0
    }
  })
}

pub spec fn is_ahead(a: Place, b: Place) -> Bool {
  if a.rank != b.rank { return a.rank > b.rank }
  if a.start != b.start { a.start < b.start } else { a.position < b.position }
}

pub spec fn Switchboard.allows(self, link: LinkName, need: Int) -> Bool {
  if (if link is :main { @main_budget } else { @standby_budget }) is some(budget) { need <= budget }
}

// Whether the bookings are as they were before, except that this call has this outcome.
pub spec fn Switchboard.has_set(
  self,
  before: Switchboard,
  position: Size,
  outcome: Outcome,
) -> Bool {
  position < before.bookings.size
    and @bookings
      == before.bookings.with_item_at(position, Booking { ..before.bookings[position], outcome })
}

pub fn Switchboard.new(scenario: Scenario) -> Switchboard {
  Switchboard {
    main_budget: scenario.main.call_budget,
    standby_budget: scenario.standby.call_budget,
    bookings: List.filled_by(scenario.calls.size, position => {
      call = scenario.calls[position]
      Booking { place: Place { rank: call.rank, start: call.start, position }, need: call.need() }
    }),
    counts: OutcomeReport { not_started: scenario.calls.size },
  }
}

pub fn Switchboard.outcome(self, position: Size) -> Outcome { @bookings[position].outcome }

// The call counts as in progress, unless `apply_budget` blocks it later in this microsecond.
pub fn Switchboard.start(edit self, position: Size) {
  require @outcome(position) is :not_started

  claim @has_set(old self, position, :in_progress)

  @set_outcome(position, :in_progress)
}

pub fn Switchboard.complete(edit self, position: Size, now: Time) {
  require @outcome(position) is :in_progress

  claim @has_set(old self, position, :completed(now))

  @set_outcome(position, :completed(now))
}

pub fn Switchboard.hang_up(edit self, position: Size, now: Time) {
  require @outcome(position) is :in_progress

  claim @has_set(old self, position, :hung_up(now))

  @set_outcome(position, :hung_up(now))
}

pub fn Switchboard.fits(self, link: LinkName, more: Size = 0) -> Bool {
  claim result == @allows(link, total_need(@bookings) + more)

  budget = (if link is :main { @main_budget } else { @standby_budget }) else return true
  @load + more <= budget
}

// Keeps each call that fits beside those kept ahead of it. To avoid going through every call at
// each start, it turns calls away from the back until the rest fit, and then takes back, in order,
// those that there's room for.
pub fn Switchboard.apply_budget(edit self, link: LinkName, now: Time) {
  claim only_turns_away(old @bookings, @bookings, now)

  // The calls that are kept fit, and none is turned away that would fit beside those ahead of it.
  claim @allows(link, total_need(@bookings))
  claim every position, booking in @bookings {
    if booking.outcome != (old @bookings)[position].outcome {
      not @allows(link, need_ahead(@bookings, booking.place) + booking.need)
    }
  }

  spec before = self
  var set_aside = List<Place>()
  while not @fits(link) {
    invariant every place in set_aside {
      @bookings.get(place.position)?.place == place
        and before.bookings[place.position].outcome is :in_progress
    }

    invariant every position, booking in @bookings {
      if booking.outcome != before.bookings[position].outcome { set_aside.has(booking.place) }
    }

    invariant every index, place in set_aside {
      every earlier in 0..index { is_ahead(place, set_aside[earlier]) }
    }

    invariant every place in set_aside { are_all_ahead(@bookings, place) }

    place = @turn_away_last(now) else continue
    set_aside.push(place)
  }

  for index, place in reverse set_aside {
    invariant every waiting in set_aside[..index] { are_all_ahead(@bookings, waiting) }
    invariant every position, booking in @bookings {
      if booking.outcome != before.bookings[position].outcome {
        set_aside[..index].has(booking.place)
          or (not @allows(link, need_ahead(@bookings, booking.place) + booking.need))
      }
    }

    // Every call that's been kept so far is ahead of this one.
    prove need_ahead(@bookings, place) == total_need(@bookings)
    if @fits(link, @bookings[place.position].need) { @set_outcome(place.position, :in_progress) }
  }
}

// Whether nothing has changed, except that some calls in progress have been blocked or cut.
pub spec fn only_turns_away(before: [Booking], after: [Booking], now: Time) -> Bool {
  after.size == before.size and every position, booking in before {
    refusal: Outcome = if booking.place.start == now { :blocked(now) } else { :cut(now) }
    after[position] == booking
      or (booking.outcome is :in_progress
        and after[position] == Booking { ..booking, outcome: refusal })
  }
}

spec fn are_all_ahead(bookings: [Booking], place: Place) -> Bool {
  every booking in bookings {
    if booking.outcome is :in_progress { is_ahead(booking.place, place) }
  }
}

// Pops the last place. If its call is in progress, this blocks or cuts it, and returns the place.
fn Switchboard.turn_away_last(edit self, now: Time) -> Place? {
  claim match result {
    none => @bookings == old @bookings
    some(place) => {
      @has_set(old self, place.position, if place.start == now { :blocked(now) } else { :cut(now) })
        and (old @bookings)[place.position].place == place
        and (old @bookings)[place.position].outcome is :in_progress
        and are_all_ahead(@bookings, place)
    }
  }

  // The call ends before its place is popped, since each call in progress has to have one.
  place = @places.peek() else panic("some call is using the budget")
  is_in_progress = @outcome(place.position) is :in_progress
  if is_in_progress {
    @set_outcome(place.position, if place.start == now { :blocked(now) } else { :cut(now) })
  }

  _ = @places.pop(is_behind)
  if is_in_progress { place } else { none }
}

// Every change of outcome is made here, so that the counts, the load and the places follow it.
fn Switchboard.set_outcome(edit self, position: Size, outcome: Outcome) {
  claim @has_set(old self, position, outcome)

  edit booking = @bookings[position]
  @counts.add(booking.outcome, -1)
  if booking.outcome is :in_progress { @load -= booking.need }

  booking.outcome = outcome
  @counts.add(outcome, 1)
  if outcome is :in_progress {
    @load += booking.need
    @places.push(booking.place, is_behind)
  }
}

// The order is higher rank, then earlier start, then lower position.
fn is_behind(a: Place, b: Place) -> Bool {
  (-a.rank, a.start, a.position) > (-b.rank, b.start, b.position)
}
