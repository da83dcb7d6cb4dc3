// Worked examples of a standby link that has its own allowance.

import ./branch { branch_with, usual_call }
import ./runs { missed, run, watch }
import /branchline { Simulation }
import /scenario { Allowance, Call, LinkName, Outage, Scenario, Transfer }

test "a standby allowance keeps thirteen calls from starving a teller" {
  var scenario = branch_with(calls: 13, main_speed: 20_000_000)
  scenario.main.outages = [Outage { start: 10s, duration: 100s }]
  scenario.transfers = [Transfer { traffic_class: 1, start: 20s, bytes: 2000 }]
  expect run(scenario).transfer_report(0)?.duration == 40_032_240us

  scenario.standby_allowance = Allowance { bits_per_second: 400_000, burst_bytes: 4000 }
  expect run(scenario).transfer_report(0)?.duration == 86_640us
  expect missed(scenario, 10s) == List.filled(13, 0)
}

// When call 0's packets are sent on a link.
fn sent_on(link: LinkName, scenario: Scenario) -> List<Duration> {
  watch(scenario, 50s).events
    .filter(event => event.packet.flow == :call(0) and event.stage == :sent(link))
    .map(event => event.at)
}

test "a move neither refills credit nor carries it over" {
  var scenario = branch_with(calls: 1, main_speed: 1_000_000)
  scenario.main.outages = [Outage { start: 10s, duration: 5s }, Outage { start: 30s, duration: 5s }]
  scenario.priority_allowance = Allowance { bits_per_second: 0, burst_bytes: 2000 }

  // It's faster than either link, so it always waits.
  flood = Call { ..usual_call, traffic_class: 1, packet_bytes: 1500, packet_interval: 10ms }
  scenario.calls.push(flood)
  expect run(scenario, 50s).switches().map(switch => switch.at) == [11.5s, 17.02s, 31.5s, 37.02s]
  expect sent_on(:main, scenario).size == 10 and sent_on(:standby, scenario) == []

  scenario.standby_allowance = Allowance { bits_per_second: 0, burst_bytes: 1000 }
  on_standby = sent_on(:standby, scenario)
  expect sent_on(:main, scenario).size == 10
  expect on_standby.size == 5 and on_standby.last() == 11_506_400us
}

test "a priority packet has to fit in both bursts" {
  var scenario = branch_with(calls: 1)
  scenario.standby_allowance = Allowance { bits_per_second: 400_000, burst_bytes: 199 }
  expect Simulation(scenario) fails :packet_over_burst(:call(0))

  scenario.standby_allowance = Allowance { bits_per_second: 400_000, burst_bytes: 200 }
  expect missed(scenario) == [0]

  scenario.priority_allowance.burst_bytes = 199
  expect Simulation(scenario) fails :packet_over_burst(:call(0))
}

test "the standby link's burst limits a transfer's packets only if they have priority" {
  var scenario = branch_with(calls: 0)
  scenario.standby_allowance = Allowance { bits_per_second: 400_000, burst_bytes: 1499 }
  scenario.transfers =
    [1, 0].map(traffic_class => Transfer { traffic_class, start: 0s, bytes: 2000 })
  expect Simulation(scenario) fails :packet_over_burst(:transfer(1))
}
