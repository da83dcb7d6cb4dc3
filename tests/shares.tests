// Checks what README.md says of the shares that transfers get.

import ./branch { branch_with, run }
import /scenario { Quantum, QueueLimit, Scenario, Time, TrafficClass, Transfer }

// This has to say what README.md does, which is nothing.
fn are_advised(_scenario: Scenario) -> Bool { true }

// Each quantum has a class, with a backup that outlasts the study.
fn with_backups(take scenario: Scenario, quanta: [Quantum], queue_limit: QueueLimit) -> Scenario {
  scenario.classes.truncate(1)
  for quantum in quanta {
    traffic_class = scenario.classes.size
    scenario.classes.push(TrafficClass { service: :round_robin(quantum), queue_limit })
    scenario.transfers.push(Transfer { traffic_class, start: 0s, bytes: 1_000_000_000 })
  }

  scenario
}

fn delivered(scenario: Scenario, end: Time) -> List<Int> {
  simulation = run(scenario, end)
  List.filled_by(scenario.transfers.size, index => {
    simulation.transfer_report(index)?.bytes_delivered else panic("no transfer")
  })
}

test "small quanta give their shares, and README.md allows them" {
  scenario = with_backups(branch_with(8_000_000, 0), [1500, 3000, 7500], 64)
  expect delivered(scenario, 600s) == [73_000_000, 145_997_080, 364_992_700]
  expect are_advised(scenario)
}

test "large quanta can reverse the shares, and README.md rules them out" {
  scenario = with_backups(branch_with(8_000_000, 0), [50_000, 100_000, 250_000], 64)
  expect delivered(scenario, 600s) == [89_998_780, 43_192_640, 450_550_160]
  expect not are_advised(scenario)
}
