// Worked examples of drills on the standby link.

import ./branch { branch_with, the_outage, usual_call }
import ./runs { call_reports, class_counts, outcomes, run, study_time, watch, watch_in_steps }
import /branchline { Simulation }
import /network/prober { Switch }
import /scenario { Call, Drill, LinkName, Outage, Patience, Scenario, Time, max_time }
import /traffic/listener { CallReport, Gap }

fn branch_with_drill(start: Time = 10s, duration: Time = 20s) -> Scenario {
  Scenario { ..branch_with(calls: 1), drill: Drill { start, duration } }
}

fn move_times(scenario: Scenario) -> List<Duration> {
  run(scenario).switches().map(switch => switch.at)
}

// The numbers of the packets that a link carries.
fn carried(scenario: Scenario, link: LinkName) -> List<Size> {
  watch(scenario).events
    .filter(event => event.stage == :sent(link))
    .map(event => event.packet.number)
}

test "a drill moves traffic for its duration, and loses nothing" {
  scenario = branch_with_drill()
  simulation = run(scenario)
  expect simulation.switches() == [Switch { at: 10s, to: :standby }, Switch { at: 30s, to: :main }]
  expect carried(scenario, :main).size == 2000 and carried(scenario, :standby).size == 1000
  expect class_counts(simulation, 0).delivered == 3000
  expect call_reports(simulation) == [CallReport { packets_due: 3000, outcome: :completed(1m) }]
}

test "a drill starts and ends to the microsecond" {
  scenario = branch_with_drill(10_250_001us, 5s)
  expect move_times(scenario) == [10_250_001us, 15_250_001us]
  expect carried(scenario, :standby).size == 250

  var simulation = run(scenario, 10.25s)
  expect simulation.active_link() is :main and simulation.switches().is_empty()
  simulation.run_until(10_250_001us)
  expect simulation.active_link() is :standby
}

test "the standby link's budget cuts and blocks calls in a drill" {
  var scenario = branch_with_drill()
  starts: List<Time> = [0s, 0s, 1s, 10s, 29_999_999us, 30s]
  scenario.calls = starts.map(start => Call { ..usual_call, start })
  scenario.standby.call_budget = 160_000

  simulation = watch_in_steps(scenario, each(study_time, 7ms)).simulation
  expect outcomes(simulation) == [
    :completed(60s),
    :completed(60s),
    :cut(10s),
    :blocked(10s),
    :blocked(29_999_999us),
    :completed(90s),
  ]

  (reports, counts) = (call_reports(simulation), class_counts(simulation, 0))
  expect reports[2].packets_due == 443 and reports.all(report => report.gaps.is_empty())
  expect counts.offered == 9450 and counts.delivered == 9450
}

test "an outage of the main link that's well within a drill changes nothing" {
  var scenario = branch_with_drill()
  before = watch(scenario)

  scenario.main.outages = [Outage { start: 12s, duration: 5s }]
  after = watch(scenario)
  expect after.events == before.events
  expect after.simulation.switches() == before.simulation.switches()
  expect call_reports(after.simulation) == call_reports(before.simulation)
}

test "traffic that was on the standby link just before a drill stays, with no move listed" {
  start: Time = each(20s, 32.02s)
  var scenario = branch_with_drill(start, 40s - start)
  scenario.main.outages = [the_outage]
  expect move_times(scenario) == [11.5s, 40s]
  expect call_reports(run(scenario))[0].gaps == [Gap { start: 10.15s, duration: 1.5s }]
}

test "a drill moves traffic even to a standby link that's down" {
  var scenario = branch_with_drill()
  scenario.standby.outages = [Outage { start: 0s, duration: 100s }]
  scenario.calls = [usual_call, usual_call]
  scenario.calls[0].patience = Patience { silence: 3s, window: 10s }
  expect move_times(scenario) == [10s, 30s]

  simulation = run(scenario)
  expect outcomes(simulation) == [:hung_up(13.15s), :completed(1m)]
  expect call_reports(simulation)[1].gaps == [Gap { start: 10.15s, duration: 20s }]

  counts = class_counts(simulation, 0)
  expect counts.offered == 3658 and counts.dropped_by_outage == 1158
}

test "a drill from time 0 takes the first packet, and a later outage moves traffic as usual" {
  var scenario = branch_with_drill(0s, 5s)
  scenario.main.outages = [the_outage]
  expect move_times(scenario) == [0s, 5s, 11.5s, 32.02s]

  on_standby = carried(scenario, :standby)
  expect on_standby.size == 1276 and on_standby.first() == 0

  // A new simulation has done nothing yet.
  expect Simulation(scenario).active_link() is :main
  expect run(scenario, 0s).active_link() is :standby
}

test "a drill of no length does nothing" {
  var scenario = branch_with_drill(each(0s, 5s, 11.5s, 20s, 32.02s), 0s)
  scenario.main.outages = [the_outage]
  expect move_times(scenario) == [11.5s, 32.02s]
}

// The drill is from 10s to 30s.
fn moves_with_outage(start: Time, duration: Time) -> List<Duration> {
  var scenario = branch_with_drill()
  scenario.main.outages = [Outage { start, duration }]
  move_times(scenario)
}

test "at a drill's end, traffic waits for the required run of successful probes" {
  expect moves_with_outage(20s, 20s) == [10s, 42.02s]
  expect moves_with_outage(20s, 8s) == [10s, 30.02s]
  expect moves_with_outage(20s, 7s) == [10s, 30s]

  // One failure breaks the run, though it's too few to leave the main link.
  expect moves_with_outage(29s, 1ms) == [10s, 32.02s]

  // Only one probe has ended by the end of this drill.
  expect move_times(branch_with_drill(0s, 1s)) == [0s, 2.02s]
}

test "probes from before a drill count toward the run" {
  expect move_times(branch_with_drill(10s, 1us)) == [10s, 10s + 1us]
}

test "a probe that fails in the microsecond of a drill's end keeps traffic on the standby link" {
  var scenario = branch_with_drill(10s, 20.5s)
  scenario.main.outages = [Outage { start: 30s, duration: 1ms }]
  expect move_times(scenario) == [10s, 33.02s]

  scenario.drill.duration -= 1us
  expect move_times(scenario) == [10s, 30.5s - 1us]
}

test "a drill's end can return traffic into an outage that no probe has found yet" {
  expect moves_with_outage(29.5s, 10s) == [10s, 30s, 31.5s, 42.02s]
}

test "a drill can start as late, and last as long, as any time" {
  start: Time = each(0s, 1us, max_time)
  var scenario = branch_with_drill(start, max_time)
  scenario.probing.interval = max_time / 10

  times = run(scenario, max_time).switches().map(switch => switch.at)
  expect times == if start == 0s { [start, max_time] } else { [start] }
}
