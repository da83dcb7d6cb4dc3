// Worked examples of callers who hang up.

import ./branch { branch_with, the_outage }
import ./runs { call_reports, class_counts, outcomes, run, watch, watch_in_steps }
import /branchline { Simulation }
import /scenario { Interval, Outage, Patience, Scenario, Time, Transfer, max_time }
import /traffic/listener { Gap }
import /traffic/outcome { OutcomeReport }

fn outage_with(call_count: Size) -> Scenario {
  var scenario = branch_with(calls: call_count)
  scenario.main.outages = [the_outage]
  scenario
}

test "a caller hangs up in the microsecond that the silence is long enough" {
  var scenario = outage_with(3)
  scenario.calls[0].patience = Patience { silence: 1s, window: 1s }
  scenario.calls[1].patience = Patience { silence: 1.5s, window: 1.5s }
  scenario.calls[2].patience = Patience { silence: 1_500_001us, window: 10s }

  simulation = run(scenario)
  expect outcomes(simulation) == [:hung_up(11.15s), :hung_up(11.65s), :completed(1m)]
  expect call_reports(simulation).map(report => (report.packets_due, report.packets_missed))
    == [(550, 50), (575, 75), (3000, 75)]
  expect class_counts(simulation, 0).offered == 4141
}

test "a silence that's longer than its window is refused" {
  var scenario = outage_with(3)
  scenario.calls[2].patience = Patience { silence: 1_500_001us, window: 1.5s }
  expect Simulation(scenario) fails :silence_over_window(:call(2))
}

test "a call's burst and jitter are checked before its patience, and later flows after it" {
  var scenario = branch_with(calls: 2)
  scenario.calls[0].patience = Patience { silence: 2s, window: 1s }
  scenario.calls[1].traffic_class = 7
  scenario.transfers = [Transfer { traffic_class: 7, start: 0s, bytes: 2000 }]
  expect Simulation(scenario) fails :silence_over_window(:call(0))

  scenario.calls[0].jitter = 20ms
  expect Simulation(scenario) fails :jitter_too_long(:call(0))

  scenario.priority_allowance.burst_bytes = 199
  expect Simulation(scenario) fails :packet_over_burst(:call(0))
}

test "gaps add up while they're in the window" {
  var scenario = branch_with(calls: 2)
  scenario.main.outages = [10.1s, 12.1s, 14.1s].map(start => Outage { start, duration: 400ms })
  scenario.calls[0].patience = Patience { silence: 1s, window: 5s }
  scenario.calls[1].patience = Patience { silence: 1s, window: 4s }

  simulation = run(scenario)
  gaps = [10.25s, 12.25s, 14.25s].map(start => Gap { start, duration: 400ms })
  expect simulation.switches() == []
  expect outcomes(simulation) == [:hung_up(14.45s), :completed(1m)]
  expect simulation.call_report(0)?.gaps == [gaps[0], gaps[1], Gap { ..gaps[2], duration: 200ms }]
  expect simulation.call_report(1)?.gaps == gaps
}

test "a caller who hangs up frees room before the budget is applied, however it's run" {
  var scenario = outage_with(5)
  scenario.standby.call_budget = 160_000
  scenario.calls[0].patience = Patience { silence: 1.35s, window: 10s }
  for index in [3, 4] { scenario.calls[index].start = 11.5s }
  scenario.calls[4].rank = 1

  simulation = run(scenario)
  expect outcomes(simulation)
    == [:hung_up(11.5s), :completed(1m), :cut(11.5s), :blocked(11.5s), :completed(71.5s)]
  expect simulation.call_report(4)?.gaps == []
  expect class_counts(simulation, 0).offered == 7150

  stepped = watch_in_steps(scenario, 7ms).simulation
  expect call_reports(stepped) == call_reports(simulation)
  expect stepped.class_report(0) == simulation.class_report(0)
}

fn twelve_calls() -> Scenario {
  var scenario = branch_with(calls: 12, jitter: 19_999us)
  for edit call in scenario.calls { call.patience = Patience { silence: 3s, window: 10s } }
  scenario.main.outages = [Outage { start: 10s, duration: 100s }]
  scenario.standby.bits_per_second = 400_000
  scenario
}

test "of twelve calls on a slow standby link, a budget keeps four clear" {
  var scenario = twelve_calls()
  scenario.standby.call_budget = 320_000

  simulation = run(scenario)
  for index, report in call_reports(simulation) {
    expect report.outcome == if index < 4 { :completed(1m) } else { :cut(11.5s) }
    if index < 4 { expect report.gaps.map(gap => gap.duration) == [1.5s] }
  }

  expect class_counts(simulation, 0).dropped_by_queue == 0
}

test "without the budget, eight of those callers hang up" {
  simulation = run(twelve_calls())
  expect simulation.outcome_report() == OutcomeReport { completed: 4, hung_up: 8 }
  for index, outcome in outcomes(simulation) {
    if index is 0 | 1 | 2 | 6 {
      expect outcome == :completed(1m)
    } else {
      expect outcome is :hung_up(at) and 13.95s <= at <= 14.39s
    }
  }
}

test "a call that reaches its end is completed, though the patience runs out just then" {
  var scenario = outage_with(2)
  for index, silence in [850ms, 850ms - 1us] {
    scenario.calls[index].duration = 11s
    scenario.calls[index].patience = Patience { silence, window: max_time }
  }

  expect outcomes(run(scenario)) == [:completed(11s), :hung_up(11s - 1us)]
}

test "a patience that's a microsecond from running out for an hour changes nothing" {
  // Every other packet is lost, so each window has just half a minute of silence.
  var scenario = branch_with(calls: 1)
  scenario.calls[0].duration = 1h
  scenario.calls[0].packet_interval = 1s
  scenario.main.outages = List.filled_by(1800, index => Outage { start: index * 2s, duration: 1ms })
  before = watch(scenario, 2h)

  scenario.calls[0].patience = Patience { silence: 30s + 1us, window: 1m }
  after = watch(scenario, 2h)
  expect after.events == before.events
  expect call_reports(after.simulation) == call_reports(before.simulation)

  scenario.calls[0].patience = Patience { silence: 30s, window: 1m }
  expect outcomes(run(scenario, 2h)) == [:hung_up(59.15s)]
}

test "a patience can be at either end of its range, in the longest call" {
  var scenario = branch_with(calls: 1)
  scenario.main.outages = [Outage { start: 0s, duration: max_time }]
  scenario.probing.interval = max_time
  silence: Interval = each(1us, max_time)
  delay: Time = each(0s, max_time)

  edit call = scenario.calls[0]
  (call.duration, call.packet_interval, call.playout_delay) = (max_time, max_time - 1us, delay)
  call.patience = Patience { silence, window: max_time }
  expect outcomes(run(scenario, max_time))
    == [if delay == 0s { :hung_up(silence) } else { :in_progress }]
}
