// Runs a day of 100,000 short calls with budgets and patience, and then that many calls at once.
#include "branchline.h"
#include "helpers.h"

#include <assert.h>
#include <inttypes.h>
#include <stdio.h>

enum { CALL_COUNT = 100000 };

static branchline_TrafficClass voice = {
  .service = {.kind = branchline_Service_priority}, .queue_limit = 32,
};
static branchline_Call calls[CALL_COUNT];

static const branchline_Scenario office = {
  .main = {.bits_per_second = 100000000, .delay = 8 * MS},
  .standby = {.bits_per_second = 1000000, .delay = 45 * MS},
  .probing = {.interval = 500 * MS, .timeout = 200 * MS,
              .failures_to_leave = 3, .successes_to_return = 10},
  .classes = {.data = &voice, .size = 1},
  .priority_allowance = {.bits_per_second = 2000000, .burst_bytes = 8000},
  .calls = {.data = calls, .size = CALL_COUNT},
};

static branchline_OutcomeReport run_the_day(const branchline_Scenario *scenario) {
  branchline_Simulation simulation = start(scenario);
  branchline_Simulation_run_until(&simulation, 24 * HOURS);
  branchline_OutcomeReport report = branchline_Simulation_outcome_report(&simulation);
  branchline_drop_Simulation(&simulation);

  assert(report.completed + report.blocked + report.cut + report.hung_up == CALL_COUNT);
  printf("%" PRId64 " calls were completed, %" PRId64 " blocked, %" PRId64 " cut and %" PRId64
         " hung up.\n", report.completed, report.blocked, report.cut, report.hung_up);
  return report;
}

// About 14 calls want the line at a time. The main link has room for 13, and the standby for 5.
static void test_a_day_in_which_calls_end_in_every_way(void) {
  for (int i = 0; i < CALL_COUNT; i++) {
    calls[i] = (branchline_Call){
      .start = WORKING_DAY * i / CALL_COUNT, .duration = 5 * SECONDS, .packet_bytes = 200,
      .packet_interval = 20 * MS, .playout_delay = 150 * MS, .jitter = 20 * MS - 1,
      .rank = i % 100 == 0,
      .patience = {.is_some = true,
                   .value = {.silence = (1 + i % 3) * SECONDS, .window = 10 * SECONDS}},
    };
  }
  branchline_Scenario scenario = office;
  scenario.main.outages = a_days_outages();
  scenario.main.call_budget = (branchline_IntOrNone){.is_some = true, .value = 13 * 80000};
  scenario.standby.call_budget = (branchline_IntOrNone){.is_some = true, .value = 5 * 80000};

  branchline_OutcomeReport report = run_the_day(&scenario);
  assert(report.completed > 0 && report.blocked > 0 && report.cut > 0 && report.hung_up > 0);
}

// Each needs 1 bit/s, and outranks those before it. Sorting them at each start would be slow.
static void test_calls_that_all_overlap(void) {
  for (int i = 0; i < CALL_COUNT; i++) {
    calls[i] = (branchline_Call){
      .start = i * MS, .duration = 1 * HOURS, .packet_bytes = 200, .packet_interval = 1 * HOURS,
      .playout_delay = 150 * MS, .rank = i,
    };
  }
  branchline_Scenario scenario = office;
  scenario.main.call_budget = (branchline_IntOrNone){.is_some = true, .value = CALL_COUNT / 2};

  branchline_OutcomeReport report = run_the_day(&scenario);
  assert(report.completed == CALL_COUNT / 2 && report.cut == CALL_COUNT / 2);
}

int main(void) {
  test_a_day_in_which_calls_end_in_every_way();
  test_calls_that_all_overlap();
}
