// The ways that tests run a scenario, and read its results.

import /branchline { Simulation }
import /network/journal { PacketEvent }
import /network/line { PacketCounts }
import /scenario { Flow, Interval, Scenario, Time }
import /traffic/listener { CallReport, CallTotals }
import /traffic/outcome { Outcome }

pub const study_time: Time = 100s

pub fn run(scenario: Scenario, end: Time = study_time) -> Simulation {
  var simulation = Simulation(scenario)
  simulation.run_until(end)
  simulation
}

// How many packets each call has missed.
pub fn missed(scenario: Scenario, end: Time = study_time) -> List<Int> {
  simulation = run(scenario, end)
  List.filled_by(scenario.calls.size, index => {
    simulation.call_report(index)?.packets_missed else panic("no call")
  })
}

pub fn call_reports(simulation: Simulation) -> List<CallReport> {
  var reports = List<CallReport>()
  while simulation.call_report(reports.size) is some(report) { reports.push(report) }
  reports
}

pub fn reported_totals(simulation: Simulation, index: Size) -> CallTotals? {
  CallReport { packets_due, packets_missed, silence, longest_gap, outcome, .. } =
    try simulation.call_report(index)
  CallTotals { packets_due, packets_missed, silence, longest_gap, outcome }
}

pub fn outcomes(simulation: Simulation) -> List<Outcome> {
  call_reports(simulation).map(report => report.outcome)
}

pub fn class_counts(simulation: Simulation, class: Size) -> PacketCounts {
  simulation.class_report(class)?.packets else panic("no class")
}

// A simulation, with all that its watcher saw.
pub data Watched { scenario: Scenario, simulation: Simulation, events: List<PacketEvent> }

pub fn watch(scenario: Scenario, end: Time = study_time) -> Watched {
  var simulation = Simulation(scenario), events = List<PacketEvent>()
  simulation.watch_until(end, event => events.push(event))
  Watched { scenario, simulation, events }
}

pub fn watch_in_steps(scenario: Scenario, step: Interval) -> Watched {
  var simulation = Simulation(scenario), events = List<PacketEvent>()
  while simulation.now() < study_time {
    simulation.watch_until(min(simulation.now() + step, study_time), event => events.push(event))
  }

  Watched { scenario, simulation, events }
}

// Each packet that the flow offered to the line, whether or not its queue had room.
pub fn Watched.offers(self, flow: Flow) -> List<PacketEvent> {
  @events.filter(event => event.packet.flow == flow and event.stage is :queued | :dropped_by_queue)
}

pub fn Watched.offer_times(self, flow: Flow) -> List<Duration> {
  @offers(flow).map(event => event.at)
}
