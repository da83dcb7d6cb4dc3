// How a simulation's parts stay in step, which is why it keeps its rules.

part of branchline

// Whether each part has the settings of the scenario that the simulation was given.
spec fn Simulation.parts_match_scenario(self) -> Bool {
  @line_matches_scenario()
    and @prober_matches_scenario()
    and @switchboard_matches_scenario()
    and @flows_match_scenario()
}

spec fn Simulation.line_matches_scenario(self) -> Bool {
  @line.wire(:main).link == @scenario.main
    and @line.wire(:standby).link == @scenario.standby
    and @line.classes == @scenario.classes
    and @line.allowances() == (@scenario.priority_allowance, @scenario.standby_allowance)
}

spec fn Simulation.prober_matches_scenario(self) -> Bool {
  @prober.plan.main == @scenario.main
    and @prober.plan.probing == @scenario.probing
    and @prober.plan.drill == @scenario.drill
}

spec fn Simulation.switchboard_matches_scenario(self) -> Bool {
  @switchboard.main_budget == @scenario.main.call_budget
    and @switchboard.standby_budget == @scenario.standby.call_budget
    and @switchboard.bookings.size == @scenario.calls.size
    and every position, booking in @switchboard.bookings {
      call = @scenario.calls[position]
      booking.need == call.need()
        and booking.place == Place { rank: call.rank, start: call.start, position }
    }
}

spec fn Simulation.flows_match_scenario(self) -> Bool {
  @seed == @scenario.seed
    and @listeners.size == @scenario.calls.size
    and @connections.size == @scenario.transfers.size
    and every index, listener in @listeners { listener.call == @scenario.calls[index] }
    and every index, connection in @connections {
      connection.transfer == @scenario.transfers[index]
    }
}

// Whether no part is ahead of the clock, and no probe or review is overdue.
spec fn Simulation.parts_keep_time(self) -> Bool {
  @line.latest() <= @clock
    and @prober.has_reached(@clock)
    and @reviews.has_nothing_before(@clock)
    and every listener in @listeners { listener.weighed_at <= @clock }
}

// Whether each call that hasn't ended has a review before its outcome can change, and each review
// is of a real call, at or after its start.
spec fn Simulation.has_timely_reviews(self) -> Bool {
  every index, listener in @listeners {
    @switchboard.bookings.get(index) is some(booking)
      and if booking.outcome is :not_started | :in_progress {
        any at: Duration {
          @reviews.has(at, index) and listener.bears_out(booking.outcome, at)
        }
      }
  }
    and every at: Duration {
      every index: Size {
        if @reviews.has(at, index) {
          index < @listeners.size and @listeners[index].call.start <= at
        }
      }
    }
}
