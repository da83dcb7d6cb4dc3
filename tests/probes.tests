// Worked examples of the probes' timeout.

import ./branch { branch_with }
import ./runs { call_reports, run }
import /branchline { Simulation }
import /scenario { Scenario, Time, Transfer }
import /traffic/listener { CallReport }

// The standby link has room for only one of the two calls.
fn branch_with_timeout(timeout: Time, main_delay: Time = 10ms) -> Scenario {
  var scenario = branch_with(calls: 2)
  (scenario.probing.timeout, scenario.main.delay) = (timeout, main_delay)
  scenario.standby.call_budget = 80_000
  scenario
}

test "a timeout that's shorter than the main link's round trip is refused" {
  expect Simulation(branch_with_timeout(each(0s, 19_999us))) fails :probe_timeout_too_short
}

test "with a timeout of just the round trip, traffic never moves" {
  simulation = run(each(branch_with_timeout(20ms), branch_with_timeout(0s, main_delay: 0s)))
  expect simulation.switches() == []
  expect call_reports(simulation)
    == List.filled(2, CallReport { packets_due: 3000, outcome: :completed(1m) })
}

test "a scenario that has another problem too is refused for that one" {
  expect Simulation(branch_with_timeout(1s + 1us, main_delay: 1s)) fails :probe_timeout_too_long

  var scenario = branch_with_timeout(0s)
  scenario.calls[1].traffic_class = 7
  expect Simulation(scenario) fails :unknown_class(:call(1))

  scenario.calls[1].traffic_class = 0
  scenario.transfers = [Transfer { traffic_class: 7, start: 0s, bytes: 1 }]
  expect Simulation(scenario) fails :unknown_class(:transfer(0))
}

test "the standby link's round trip can be longer than the timeout, since it isn't probed" {
  var scenario = branch_with_timeout(500ms)
  scenario.standby.delay = 300ms
  expect run(scenario).switches() == []
}
