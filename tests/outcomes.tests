// Worked examples of how calls end.

import ./branch { branch_with, usual_call }
import ./runs { outcomes, run }
import /branchline { Simulation }
import /scenario { Call }
import /traffic/outcome { OutcomeReport }

test "a call is in progress from its start until its last packet's interval is over" {
  var scenario = branch_with(calls: 0)
  scenario.calls = [Call { ..usual_call, start: 1s, duration: 9.99s }]
  expect outcomes(run(scenario, 1s - 1us)) == [:not_started]
  expect outcomes(run(scenario, 1s)) == [:in_progress]
  expect outcomes(run(scenario, 11s - 1us)) == [:in_progress]
  expect outcomes(run(scenario, 11s)) == [:completed(11s)]
}

test "a completed call's last packets are still played" {
  scenario = branch_with(calls: 1)
  expect run(scenario, 1m).call_report(0)?.packets_due == 2993
  expect run(scenario).call_report(0)?.packets_due == 3000
}

test "the calls are counted by outcome, and none has started in a new simulation" {
  var scenario = branch_with(calls: 3)
  scenario.calls.push(Call { ..usual_call, duration: 0s })
  scenario.calls.append(List.filled(2, Call { ..usual_call, start: 1us }))
  expect Simulation(scenario).outcome_report() == OutcomeReport { not_started: 6 }
  expect run(scenario, 0s).outcome_report()
    == OutcomeReport { not_started: 2, in_progress: 3, completed: 1 }
}
