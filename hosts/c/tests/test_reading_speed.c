// Reads results every simulated second, as for a graph, and checks that this costs little.
#include "branchline.h"
#include "helpers.h"

#include <assert.h>
#include <stdio.h>
#include <time.h>

enum { LONG_CALLS = 6, SHORT_CALLS = 100000 };

static branchline_TrafficClass voice = {
  .service = {.kind = branchline_Service_priority}, .queue_limit = 16,
};
static branchline_Call calls[SHORT_CALLS];

static const branchline_Scenario office = {
  .main = {.bits_per_second = 8000000, .delay = 10 * MS},
  .standby = {.bits_per_second = 1000000, .delay = 10 * MS},
  .probing = {.interval = 1 * SECONDS, .timeout = 500 * MS,
              .failures_to_leave = 2, .successes_to_return = 3},
  .classes = {.data = &voice, .size = 1},
  .priority_allowance = {.bits_per_second = 2000000, .burst_bytes = 8000},
};

// Runs the scenario with and without reading it, and returns the one that was read. They take
// turns of a simulated minute, so that a busy machine slows both alike.
static branchline_Simulation run_and_read(const branchline_Scenario *scenario,
                                          branchline_Duration end,
                                          void (*read)(const branchline_Simulation *)) {
  branchline_Simulation graphed = start(scenario), unread = start(scenario);
  clock_t graphed_time = 0, unread_time = 0;
  for (branchline_Duration now = 0; now < end;) {
    clock_t before = clock();
    for (int i = 0; i < 60 && now < end; i++) {
      now += 1 * SECONDS;
      branchline_Simulation_run_until(&graphed, now);
      read(&graphed);
    }
    clock_t between = clock();
    branchline_Simulation_run_until(&unread, now);
    graphed_time += between - before;
    unread_time += clock() - between;
  }
  branchline_drop_Simulation(&unread);

  fprintf(stderr, "It took %.2f s if read every second, and %.2f s if not.\n",
          (double)graphed_time / CLOCKS_PER_SEC, (double)unread_time / CLOCKS_PER_SEC);
  assert(graphed_time < 2 * unread_time);
  return graphed;
}

static void read_each_call(const branchline_Simulation *simulation) {
  for (int i = 0; i < LONG_CALLS; i++) {
    branchline_CallTotals totals = branchline_Simulation_call_totals(simulation, i).value;
    assert(totals.silence == totals.packets_missed * 20 * MS);
  }
}

// The link has room for five of the six.
static branchline_Scenario long_calls(branchline_Duration playout_delay) {
  for (int i = 0; i < LONG_CALLS; i++) {
    calls[i] = (branchline_Call){
      .start = 20 * MS * i / LONG_CALLS, .duration = 4 * HOURS, .packet_bytes = 200,
      .packet_interval = 20 * MS, .playout_delay = playout_delay, .jitter = 20 * MS - 1,
    };
  }
  branchline_Scenario scenario = office;
  scenario.main.bits_per_second = 400000;
  scenario.calls = (branchline_CallList){.data = calls, .size = LONG_CALLS};
  return scenario;
}

static void test_long_calls_that_break_up(void) {
  branchline_Scenario scenario = long_calls(150 * MS);
  branchline_Simulation simulation = run_and_read(&scenario, 14401 * SECONDS, read_each_call);

  size_t gaps = 0;
  for (int i = 0; i < LONG_CALLS; i++) {
    branchline_CallReport report = branchline_Simulation_call_report(&simulation, i).value;
    branchline_CallTotals totals = branchline_Simulation_call_totals(&simulation, i).value;
    assert(totals.silence == report.silence && totals.longest_gap == report.longest_gap);
    gaps += report.gaps.size;
    branchline_drop_CallReport(&report);
  }
  assert(gaps == 632914);
  assert(!branchline_Simulation_call_totals(&simulation, LONG_CALLS).is_some);
  branchline_drop_Simulation(&simulation);
}

// Every gap then comes after the last packet has arrived.
static void test_gaps_that_are_heard_late(void) {
  branchline_Scenario scenario = long_calls(4 * HOURS);
  branchline_Simulation simulation = run_and_read(&scenario, 8 * HOURS, read_each_call);
  branchline_drop_Simulation(&simulation);
}

static void read_the_counts(const branchline_Simulation *simulation) {
  branchline_OutcomeReport counts = branchline_Simulation_outcome_report(simulation);
  assert(counts.not_started + counts.in_progress + counts.completed == SHORT_CALLS);
}

static void test_counting_a_days_outcomes(void) {
  for (int i = 0; i < SHORT_CALLS; i++) {
    calls[i] = (branchline_Call){
      .start = 864 * MS * i, .duration = 5 * SECONDS, .packet_bytes = 200,
      .packet_interval = 20 * MS, .playout_delay = 150 * MS,
    };
  }
  branchline_Scenario scenario = office;
  scenario.calls = (branchline_CallList){.data = calls, .size = SHORT_CALLS};
  branchline_Simulation simulation = run_and_read(&scenario, 86405 * SECONDS, read_the_counts);
  assert(branchline_Simulation_outcome_report(&simulation).completed == SHORT_CALLS);
  branchline_drop_Simulation(&simulation);
}

int main(void) {
  test_counting_a_days_outcomes();
  test_long_calls_that_break_up();
  test_gaps_that_are_heard_late();
}
