// Worked examples of links that admit only the calls that fit.

import ./branch { branch_with, the_outage, usual_call }
import ./runs { call_reports, class_counts, outcomes, run, watch }
import /scenario { Call, Outage, Scenario, Time, Transfer }
import /traffic/listener { CallReport, Gap }
import /traffic/outcome { OutcomeReport }

fn branch_with_starts(starts: [Time]) -> Scenario {
  Scenario { ..branch_with(calls: 0), calls: starts.map(start => Call { ..usual_call, start }) }
}

test "a call is blocked while the budget is full, and fits in the microsecond that another ends" {
  var scenario = branch_with_starts([0s, 0s, 5s, 9_999_999us, 10s, 20s])
  scenario.main.call_budget = 160_000
  scenario.calls[1].duration = 9.99s
  scenario.calls[5].duration = 0s

  simulation = run(scenario)
  expect outcomes(simulation) == [
    :completed(60s),
    :completed(10s),
    :blocked(5s),
    :blocked(9_999_999us),
    :completed(70s),
    :completed(20s),
  ]
  for report in call_reports(simulation)[2..4] {
    expect report == CallReport { packets_due: 0, outcome: report.outcome }
  }

  expect class_counts(simulation, 0).offered == 6500
  expect run(scenario, 5s).outcome_report()
    == OutcomeReport { not_started: 3, in_progress: 2, blocked: 1 }
}

test "a call's need is rounded up, and counts in any class" {
  var scenario = branch_with(calls: 2)
  for edit call in scenario.calls { call.packet_interval = 30ms }
  scenario.calls[1].traffic_class = 1
  scenario.main.call_budget = 106_667
  expect outcomes(run(scenario)) == [:completed(1m), :blocked(0s)]

  scenario.main.call_budget = 106_668
  expect outcomes(run(scenario)) == [:completed(1m), :completed(1m)]
}

test "a move cuts the calls that don't fit, by rank, then start, then position" {
  var scenario = branch_with_starts([0s, 1s, 1s, 2s, 3s, 20s, 32.02s])
  scenario.main.outages = [the_outage]
  scenario.standby.call_budget = 240_000
  scenario.calls[4].rank = 1

  simulation = run(scenario)
  expect outcomes(simulation) == [
    :completed(60s),
    :completed(61s),
    :cut(11.5s),
    :cut(11.5s),
    :completed(63s),
    :blocked(20s),
    :completed(92.02s),
  ]

  reports = call_reports(simulation)
  (whole, short) = (Gap { start: 10.15s, duration: 1.5s }, Gap { start: 10.15s, duration: 1.36s })
  expect reports.map(report => report.packets_due) == [3000, 3000, 518, 468, 3000, 0, 3000]
  expect reports.map(report => report.gaps) == [[whole], [whole], [short], [short], [whole], [], []]

  counts = class_counts(simulation, 0)
  expect counts.offered == 13_000 and counts.delivered == 12_625 and counts.dropped_by_outage == 375
}

test "a call of higher rank cuts others only if that makes room for it" {
  var scenario = branch_with_starts([0s, 1s, 2s, 5s, 6s, 7s])
  scenario.main.call_budget = 130_000
  for index, rank in [1, 0, 0, 1, 1, 2] { scenario.calls[index].rank = rank }
  for index in [1, 2, 4] { scenario.calls[index].packet_bytes = 60 }

  simulation = run(scenario)
  expect outcomes(simulation)
    == [:cut(7s), :completed(61s), :cut(6s), :blocked(5s), :completed(66s), :completed(67s)]

  reports = call_reports(simulation)
  expect reports[0].packets_due == 343 and reports[2].packets_due == 193
  expect reports.all(report => report.gaps.is_empty())
  expect class_counts(simulation, 0).offered == 9550
  expect class_counts(simulation, 0).delivered == 9550
}

test "the return to the main link applies its budget too" {
  var scenario = branch_with_starts([0s, 20s])
  scenario.main.outages = [the_outage]
  scenario.main.call_budget = 80_000
  scenario.calls[1].rank = Int.max_value()
  expect outcomes(run(scenario)) == [:cut(32.02s), :completed(80s)]
}

test "a budget of 0 blocks every call that needs room, and no transfer" {
  var scenario = branch_with(calls: 2)
  scenario.main.call_budget = 0
  scenario.calls[0].playout_delay = 0s
  scenario.calls[1].duration = 0s
  scenario.transfers = [Transfer { traffic_class: 0, start: 0s, bytes: 2000 }]

  simulation = run(scenario)
  expect simulation.call_report(0) == CallReport { packets_due: 0, outcome: :blocked(0s) }
  expect simulation.call_report(1) == CallReport { packets_due: 0, outcome: :completed(0s) }
  expect simulation.transfer_report(0)?.bytes_delivered == 2000
}

test "traffic that leaves and returns within one microsecond cuts nobody" {
  var scenario = branch_with(calls: 1)
  scenario.main.delay = 0s
  scenario.main.outages = [Outage { start: 10s, duration: 1.5s }]
  scenario.probing.timeout = 1s
  scenario.probing.successes_to_return = 1
  scenario.standby.call_budget = 0

  simulation = run(scenario)
  expect simulation.switches().map(switch => switch.at) == [12s, 12s]
  expect outcomes(simulation) == [:completed(1m)]
}

test "a budget that's just enough changes nothing" {
  var scenario = branch_with(calls: 6, main_speed: 400_000)
  scenario.main.outages = [the_outage]
  before = watch(scenario, 1m)

  (scenario.main.call_budget, scenario.standby.call_budget) = (480_000, Int.max_value())
  scenario.calls[5].rank = 1
  after = watch(scenario, 1m)
  expect after.events == before.events
  expect call_reports(after.simulation) == call_reports(before.simulation)
}
