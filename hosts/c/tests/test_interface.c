// Tests what C sees of the library: the scenario going in, and reports and refusals coming out.
#include "branchline.h"
#include "helpers.h"

#include <assert.h>
#include <stdio.h>
#include <string.h>

enum { VOICE, DATA };

static branchline_TrafficClass classes[] = {
  [VOICE] = {.service = {.kind = branchline_Service_priority}, .queue_limit = 20},
  [DATA] = {.service = {.kind = branchline_Service_round_robin, .round_robin = 1500},
            .queue_limit = 50},
};

static const branchline_Scenario office = {
  .main = {.bits_per_second = 8000000, .delay = 10 * MS},
  .standby = {.bits_per_second = 800000, .delay = 40 * MS},
  .probing = {.interval = 1 * SECONDS, .timeout = 500 * MS,
              .failures_to_leave = 2, .successes_to_return = 3},
  .classes = {.data = classes, .size = 2},
  .priority_allowance = {.bits_per_second = 240000, .burst_bytes = 3000},
};

static const branchline_Call minute_call = {
  .traffic_class = VOICE, .duration = 60 * SECONDS, .packet_bytes = 200,
  .packet_interval = 20 * MS, .playout_delay = 150 * MS,
};

static void test_a_call_through_an_outage(void) {
  branchline_Outage outage = {.start = 10 * SECONDS, .duration = 20 * SECONDS};
  branchline_Call call = minute_call;
  branchline_Scenario scenario = office;
  scenario.main.outages = (branchline_OutageList){.data = &outage, .size = 1};
  scenario.calls = (branchline_CallList){.data = &call, .size = 1};
  branchline_Simulation simulation = start(&scenario);

  // The simulation has its own copy, so the caller can reuse its memory.
  memset(&outage, 0, sizeof outage);
  memset(&call, 0, sizeof call);

  branchline_Simulation_run_until(&simulation, 20 * SECONDS);
  assert(branchline_Simulation_now(&simulation) == 20 * SECONDS);
  assert(branchline_Simulation_active_link(&simulation) == branchline_LinkName_standby);
  branchline_Simulation_run_until(&simulation, 120 * SECONDS);

  branchline_SwitchList switches = branchline_Simulation_switches(&simulation);
  assert(switches.size == 2);
  assert(switches.data[1].at == 32020 * MS && switches.data[1].to == branchline_LinkName_main);
  branchline_drop_SwitchList(&switches);

  branchline_CallReportOrNone heard = branchline_Simulation_call_report(&simulation, 0);
  assert(heard.is_some && heard.value.gaps.size == 1);
  assert(heard.value.gaps.data[0].start == 10150 * MS);
  assert(heard.value.gaps.data[0].duration == 1500 * MS);
  branchline_drop_CallReportOrNone(&heard);

  branchline_ClassReportOrNone voice = branchline_Simulation_class_report(&simulation, VOICE);
  assert(voice.is_some && voice.value.packets.offered == 3000);
  assert(voice.value.packets.delivered == 2925 && voice.value.packets.dropped_by_outage == 75);
  assert(voice.value.delays.is_some && voice.value.delays.value.max == 42 * MS);
  assert(!branchline_Simulation_class_report(&simulation, 2).is_some);
  branchline_drop_Simulation(&simulation);
}

static void test_a_transfer_has_a_duration_once_it_has_arrived(void) {
  branchline_Transfer request = {.traffic_class = DATA, .start = 1 * SECONDS, .bytes = 2000};
  branchline_Scenario scenario = office;
  scenario.transfers = (branchline_TransferList){.data = &request, .size = 1};
  branchline_Simulation simulation = start(&scenario);

  branchline_Simulation_run_until(&simulation, 1012 * MS);
  branchline_TransferReportOrNone report = branchline_Simulation_transfer_report(&simulation, 0);
  assert(report.is_some && report.value.bytes_delivered == 1460 && !report.value.duration.is_some);

  branchline_Simulation_run_until(&simulation, 2 * SECONDS);
  report = branchline_Simulation_transfer_report(&simulation, 0);
  assert(report.value.bytes_delivered == 2000);
  assert(report.value.duration.is_some && report.value.duration.value == 12080);
  branchline_drop_Simulation(&simulation);
}

static void add_bytes_sent(void *context, const branchline_PacketEvent *event) {
  if (event->stage.kind == branchline_Stage_sent) *(int64_t *)context += event->packet.bytes;
}

static void test_a_watcher_sees_every_packet(void) {
  branchline_Call call = minute_call;
  branchline_Scenario scenario = office;
  scenario.calls = (branchline_CallList){.data = &call, .size = 1};
  branchline_Simulation simulation = start(&scenario);

  int64_t bytes = 0;
  branchline_Simulation_watch_until(&simulation, 120 * SECONDS, add_bytes_sent, &bytes);
  assert(bytes == 3000 * 200);
  branchline_drop_Simulation(&simulation);
}

static void test_an_unknown_class_is_refused(void) {
  branchline_Call call = minute_call;
  call.traffic_class = 2;
  branchline_Scenario scenario = office;
  scenario.calls = (branchline_CallList){.data = &call, .size = 1};

  branchline_SimulationOrProblem made = branchline_Simulation_new(&scenario);
  assert(made.kind == branchline_SimulationOrProblem_failed);
  assert(made.failed.kind == branchline_Problem_unknown_class);

  const char *expected = "call 0 has a class that isn't in the scenario";
  branchline_Text message = branchline_Problem_message(&made.failed);
  assert(message.size == strlen(expected) && memcmp(message.data, expected, message.size) == 0);
  branchline_drop_Text(&message);
}

static void test_a_timeout_that_is_left_zeroed_is_refused(void) {
  branchline_Scenario scenario = office;
  scenario.probing.timeout = 0;

  branchline_SimulationOrProblem made = branchline_Simulation_new(&scenario);
  assert(made.kind == branchline_SimulationOrProblem_failed);
  assert(made.failed.kind == branchline_Problem_probe_timeout_too_short);
}

static void test_a_jitter_of_a_whole_interval_is_refused(void) {
  branchline_Call calls[] = {minute_call, minute_call};
  calls[1].jitter = 20 * MS;
  branchline_Scenario scenario = office;
  scenario.calls = (branchline_CallList){.data = calls, .size = 2};

  branchline_SimulationOrProblem made = branchline_Simulation_new(&scenario);
  assert(made.kind == branchline_SimulationOrProblem_failed);
  assert(made.failed.kind == branchline_Problem_jitter_too_long);
  assert(made.failed.jitter_too_long.kind == branchline_Flow_call);
  assert(made.failed.jitter_too_long.call == 1);
}

static void add_lateness(void *context, const branchline_PacketEvent *event) {
  if (event->stage.kind == branchline_Stage_queued) {
    *(int64_t *)context += event->at - event->packet.number * 20 * MS;
  }
}

static int64_t total_lateness(branchline_Duration jitter, uint64_t seed) {
  branchline_Call call = minute_call;
  call.jitter = jitter;
  branchline_Scenario scenario = office;
  scenario.calls = (branchline_CallList){.data = &call, .size = 1};
  scenario.seed = seed;
  branchline_Simulation simulation = start(&scenario);

  int64_t total = 0;
  branchline_Simulation_watch_until(&simulation, 120 * SECONDS, add_lateness, &total);
  branchline_drop_Simulation(&simulation);
  return total;
}

static void test_the_seed_decides_how_late_a_phone_is(void) {
  assert(total_lateness(0, 0) == 0);
  assert(total_lateness(5 * MS, 0) == total_lateness(5 * MS, 0));
  assert(total_lateness(5 * MS, 0) != total_lateness(5 * MS, UINT64_MAX));
}

static void test_a_standby_allowance_counts_only_if_it_is_given(void) {
  branchline_Call call = minute_call;
  branchline_Scenario scenario = office;
  scenario.calls = (branchline_CallList){.data = &call, .size = 1};
  scenario.standby_allowance.value =
    (branchline_Allowance){.bits_per_second = 400000, .burst_bytes = 199};
  branchline_Simulation simulation = start(&scenario);
  branchline_drop_Simulation(&simulation);

  scenario.standby_allowance.is_some = true;
  branchline_SimulationOrProblem made = branchline_Simulation_new(&scenario);
  assert(made.kind == branchline_SimulationOrProblem_failed);
  assert(made.failed.kind == branchline_Problem_packet_over_burst);
}

static branchline_Outcome outcome_of(const branchline_Simulation *simulation, int index) {
  branchline_CallReport report = branchline_Simulation_call_report(simulation, index).value;
  branchline_Outcome outcome = report.outcome;
  branchline_drop_CallReport(&report);
  return outcome;
}

static void test_each_way_that_a_call_ends(void) {
  branchline_Outage outage = {.start = 10 * SECONDS, .duration = 20 * SECONDS};
  branchline_Call calls[] = {minute_call, minute_call, minute_call, minute_call};
  calls[0].patience.is_some = true;
  calls[0].patience.value = (branchline_Patience){.silence = 1 * SECONDS, .window = 10 * SECONDS};
  calls[2].rank = 1;
  calls[3].start = 20 * SECONDS;
  branchline_Scenario scenario = office;
  scenario.main.outages = (branchline_OutageList){.data = &outage, .size = 1};
  scenario.standby.call_budget = (branchline_IntOrNone){.is_some = true, .value = 80000};
  scenario.calls = (branchline_CallList){.data = calls, .size = 4};
  branchline_Simulation simulation = start(&scenario);

  branchline_Simulation_run_until(&simulation, 5 * SECONDS);
  branchline_OutcomeReport counts = branchline_Simulation_outcome_report(&simulation);
  assert(counts.in_progress == 3 && counts.not_started == 1);

  branchline_Simulation_run_until(&simulation, 120 * SECONDS);
  branchline_Outcome outcome = outcome_of(&simulation, 0);
  assert(outcome.kind == branchline_Outcome_hung_up && outcome.hung_up == 11150 * MS);
  outcome = outcome_of(&simulation, 1);
  assert(outcome.kind == branchline_Outcome_cut && outcome.cut == 11500 * MS);
  outcome = outcome_of(&simulation, 2);
  assert(outcome.kind == branchline_Outcome_completed && outcome.completed == 60 * SECONDS);
  outcome = outcome_of(&simulation, 3);
  assert(outcome.kind == branchline_Outcome_blocked && outcome.blocked == 20 * SECONDS);
  branchline_drop_Simulation(&simulation);
}

static void test_a_patience_counts_only_if_it_is_given(void) {
  branchline_Call calls[] = {minute_call, minute_call};
  calls[1].patience.value = (branchline_Patience){.silence = 2, .window = 1};
  branchline_Scenario scenario = office;
  scenario.calls = (branchline_CallList){.data = calls, .size = 2};
  branchline_Simulation simulation = start(&scenario);
  branchline_drop_Simulation(&simulation);

  calls[1].patience.is_some = true;
  branchline_SimulationOrProblem made = branchline_Simulation_new(&scenario);
  assert(made.kind == branchline_SimulationOrProblem_failed);
  assert(made.failed.kind == branchline_Problem_silence_over_window);
  assert(made.failed.silence_over_window.call == 1);
}

static void test_a_drill_cuts_a_call_and_leaves_the_other_clear(void) {
  branchline_Call calls[] = {minute_call, minute_call};
  branchline_Scenario scenario = office;
  scenario.calls = (branchline_CallList){.data = calls, .size = 2};
  scenario.standby.call_budget = (branchline_IntOrNone){.is_some = true, .value = 80000};
  scenario.drill = (branchline_Drill){.start = 10 * SECONDS, .duration = 20 * SECONDS};
  branchline_Simulation simulation = start(&scenario);
  branchline_Simulation_run_until(&simulation, 120 * SECONDS);

  branchline_SwitchList switches = branchline_Simulation_switches(&simulation);
  assert(switches.size == 2);
  assert(switches.data[0].at == 10 * SECONDS && switches.data[1].at == 30 * SECONDS);
  branchline_drop_SwitchList(&switches);

  branchline_CallReport kept = branchline_Simulation_call_report(&simulation, 0).value;
  assert(kept.outcome.kind == branchline_Outcome_completed && kept.gaps.size == 0);
  branchline_drop_CallReport(&kept);

  branchline_Outcome outcome = outcome_of(&simulation, 1);
  assert(outcome.kind == branchline_Outcome_cut && outcome.cut == 10 * SECONDS);
  branchline_drop_Simulation(&simulation);
}

static void expect_out_of_range(const branchline_Scenario *scenario, const char *type_name) {
  int status = branchline_TRY(NULL, branchline_Simulation_new(scenario));
  assert(status == branchline_PANICKED);
  assert(strstr(branchline_stopped(), type_name));
}

static void test_a_number_out_of_range_stops_the_call(void) {
  branchline_Scenario scenario = office;
  scenario.standby.bits_per_second = 0;
  expect_out_of_range(&scenario, "LinkSpeed");

  scenario = office;
  scenario.main.call_budget = (branchline_IntOrNone){.is_some = true, .value = -1};
  expect_out_of_range(&scenario, "CallBudget");

  scenario = office;
  scenario.drill.duration = -1;
  expect_out_of_range(&scenario, "Time");

  branchline_Call call = minute_call;
  call.rank = -1;
  scenario = office;
  scenario.calls = (branchline_CallList){.data = &call, .size = 1};
  expect_out_of_range(&scenario, "Rank");

  call = minute_call;
  call.patience.is_some = true;
  call.patience.value = (branchline_Patience){.silence = 0, .window = 1 * SECONDS};
  expect_out_of_range(&scenario, "Interval");
}

int main(void) {
  test_a_call_through_an_outage();
  test_a_transfer_has_a_duration_once_it_has_arrived();
  test_a_watcher_sees_every_packet();
  test_an_unknown_class_is_refused();
  test_a_timeout_that_is_left_zeroed_is_refused();
  test_a_jitter_of_a_whole_interval_is_refused();
  test_the_seed_decides_how_late_a_phone_is();
  test_a_standby_allowance_counts_only_if_it_is_given();
  test_each_way_that_a_call_ends();
  test_a_patience_counts_only_if_it_is_given();
  test_a_drill_cuts_a_call_and_leaves_the_other_clear();
  test_a_number_out_of_range_stops_the_call();
  puts("The C tests passed.");
}
