// Worked examples of results that follow the rules, but could surprise a user.

import ./branch { branch_with }
import ./runs { call_reports, run }
import /scenario { Drill, Outage, Patience, QueueLimit, TrafficClass, Transfer }
import /traffic/listener { CallTotals, Gap }
import /traffic/outcome { OutcomeReport }

test "one priority class can starve another, whatever the allowance" {
  var scenario = branch_with(calls: 1)
  scenario.classes = [64, 16].map(queue_limit => TrafficClass { service: :priority, queue_limit })
  scenario.transfers = [Transfer { traffic_class: 0, start: 0s, bytes: 30_000_000 }]
  scenario.calls[0].traffic_class = 1

  simulation = run(scenario)
  report = call_reports(simulation)[0]
  expect simulation.transfer_report(0)?.duration == 30_838_420us
  expect report.outcome == :completed(1m) and report.packets_missed == 1540
  expect report.gaps == [Gap { start: 0.19s, duration: 30.8s }]
}

test "a main link that's mostly down is never left, if no two probes in a row fail" {
  var scenario = branch_with(calls: 1)
  scenario.main.outages =
    List.filled_by(50, index => Outage { start: 0.1s + index * 2s, duration: 1.8s })

  simulation = run(scenario)
  report = call_reports(simulation)[0]
  expect simulation.switches() == []
  expect report.outcome == :completed(1m) and report.packets_missed == 2700
  expect report.gaps
    == List.filled_by(30, index => Gap { start: 0.25s + index * 2s, duration: 1.8s })
}

test "a completed call can end in a gap that's longer than its caller's patience" {
  var scenario = branch_with(calls: 1)
  scenario.standby.outages = [Outage { start: 0s, duration: 200s }]
  scenario.main.outages = [Outage { start: 56.9s, duration: 200s }]
  scenario.calls[0].patience = Patience { silence: 3s, window: 10s }

  var simulation = run(scenario, 1m)
  expect simulation.call_totals(0) == CallTotals {
    packets_due: 2993,
    packets_missed: 148,
    silence: 2.96s,
    longest_gap: 2.96s,
    outcome: :completed(1m),
  }

  simulation.run_until(100s)
  report = call_reports(simulation)[0]
  expect simulation.switches().map(switch => switch.at) == [58.5s]
  expect report.outcome == :completed(1m)
  expect report.packets_due == 3000 and report.packets_missed == 155
  expect report.gaps == [Gap { start: 57.05s, duration: 3.1s }]
}

// The standby link has room for five of the six calls.
fn crowded_drill(queue_limit: QueueLimit) -> OutcomeReport {
  var scenario = branch_with(calls: 6, jitter: 19_999us)
  scenario.standby.bits_per_second = 400_000
  scenario.drill = Drill { start: 10s, duration: 20s }
  scenario.classes[0].queue_limit = queue_limit
  for index, edit call in scenario.calls {
    (call.start, call.patience) = (20ms * index / 6, Patience { silence: 3s, window: 10s })
  }

  run(scenario).outcome_report()
}

test "on an overloaded link, a deeper queue makes more callers hang up" {
  expect crowded_drill(queue_limit: 16) == OutcomeReport { completed: 6 }
  expect crowded_drill(queue_limit: 32) == OutcomeReport { completed: 4, hung_up: 2 }
  expect crowded_drill(queue_limit: 64) == OutcomeReport { hung_up: 6 }
}

test "a queue of one cripples a transfer on an idle line" {
  (queue_limit, duration, resent) = each((1, 147_485_500us, 4577), (2, 12_593_000us, 58))
  var scenario = branch_with(calls: 0)
  scenario.classes[1].queue_limit = queue_limit
  scenario.transfers = [Transfer { traffic_class: 1, start: 0s, bytes: 10_000_000 }]

  report = run(scenario, 200s).transfer_report(0) else panic("no transfer")
  expect report.duration == duration and report.packets_resent == resent
}

test "a transfer can wait a minute for its timeout after the links are back" {
  var scenario = branch_with(calls: 0)
  scenario.main.outages = [Outage { start: 0s, duration: 64s }]
  scenario.standby.outages = scenario.main.outages
  scenario.transfers = [Transfer { traffic_class: 1, start: 0s, bytes: 2000 }]

  simulation = run(scenario, 200s)
  report = simulation.transfer_report(0) else panic("no transfer")
  expect simulation.switches().map(switch => switch.at) == [1.5s, 66.02s]
  expect report.duration == 123_032_080us
  expect report.packets_sent == 10 and report.packets_resent == 8 and report.timeouts == 7
}
