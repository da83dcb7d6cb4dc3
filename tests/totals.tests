// Worked examples of reading a call's totals.

import ./branch { branch_with, the_outage }
import ./runs { reported_totals, run }
import /branchline { Simulation }
import /scenario { Patience }
import /traffic/listener { CallTotals }
import /traffic/outcome { Outcome }

fn with_one_gap(outcome: Outcome, packets_due: Int, missed: Int, silence: Duration) -> CallTotals {
  CallTotals { packets_due, packets_missed: missed, silence, longest_gap: silence, outcome }
}

test "a call's totals grow with its gap, until its caller hangs up" {
  var scenario = branch_with(calls: 2)
  scenario.main.outages = [the_outage]
  scenario.calls[1].patience = Patience { silence: 1s, window: 1s }

  var simulation = run(scenario, 10_149_999us)
  for index in 0..2 {
    expect simulation.call_totals(index) == with_one_gap(:in_progress, 500, 0, 0s)
  }

  simulation.run_until(10.15s)
  for index in 0..2 {
    expect simulation.call_totals(index) == with_one_gap(:in_progress, 501, 1, 20ms)
  }

  simulation.run_until(11.15s)
  hung_up = with_one_gap(:hung_up(11.15s), 550, 50, 1s)
  expect simulation.call_totals(0) == with_one_gap(:in_progress, 551, 51, 1.02s)
  expect simulation.call_totals(1) == hung_up

  simulation.run_until(100s)
  expect simulation.call_totals(0) == with_one_gap(:completed(1m), 3000, 75, 1.5s)
  expect simulation.call_totals(1) == hung_up
  expect simulation.call_totals(2) is none
}

test "the totals are the report's, though packets are overtaken and come long before they're played" {
  var scenario = branch_with(calls: 6, jitter: 19_999us, main_speed: 400_000)
  (scenario.standby.bits_per_second, scenario.standby.delay) = (300_000, 2s)
  scenario.main.outages = [the_outage]
  for edit call in scenario.calls { call.playout_delay = 20s }

  var simulation = Simulation(scenario)
  while simulation.now() < 90s {
    simulation.run_until(simulation.now() + 333ms)
    for index in 0..6 {
      expect simulation.call_totals(index) == reported_totals(simulation, index)
    }
  }
}
