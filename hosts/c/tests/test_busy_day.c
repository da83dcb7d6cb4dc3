// Runs a whole day at a large branch, and tests that everything is accounted for at the end.
#include "branchline.h"
#include "helpers.h"

#include <assert.h>
#include <inttypes.h>
#include <stdio.h>

enum { VOICE, TELLER, BACKUP, CLASS_COUNT };
enum { CALL_COUNT = 1000, TRANSFER_COUNT = 100000 };

static branchline_TrafficClass classes[] = {
  [VOICE] = {.service = {.kind = branchline_Service_priority}, .queue_limit = 32},
  [TELLER] = {.service = {.kind = branchline_Service_round_robin, .round_robin = 4500},
              .queue_limit = 256},
  [BACKUP] = {.service = {.kind = branchline_Service_round_robin, .round_robin = 1500},
              .queue_limit = 256},
};
static branchline_Call calls[CALL_COUNT];
static branchline_Transfer transfers[TRANSFER_COUNT];

static branchline_Scenario scenario = {
  .main = {.bits_per_second = 100000000, .delay = 8 * MS},
  .standby = {.bits_per_second = 4000000, .delay = 45 * MS},
  .probing = {.interval = 500 * MS, .timeout = 200 * MS,
              .failures_to_leave = 3, .successes_to_return = 10},
  .classes = {.data = classes, .size = CLASS_COUNT},
  .priority_allowance = {.bits_per_second = 1000000, .burst_bytes = 8000},
  .calls = {.data = calls, .size = CALL_COUNT},
  .transfers = {.data = transfers, .size = TRANSFER_COUNT},
};

static void plan_the_day(void) {
  scenario.main.outages = a_days_outages();
  for (int i = 0; i < CALL_COUNT; i++) {
    calls[i] = (branchline_Call){
      .traffic_class = VOICE, .start = WORKING_DAY * i / CALL_COUNT, .duration = 300 * SECONDS,
      .packet_bytes = 200, .packet_interval = 20 * MS, .playout_delay = 150 * MS,
    };
  }
  transfers[0] = (branchline_Transfer){.traffic_class = BACKUP, .bytes = 50000000000};
  for (int i = 1; i < TRANSFER_COUNT; i++) {
    transfers[i] = (branchline_Transfer){
      .traffic_class = TELLER, .start = WORKING_DAY * i / TRANSFER_COUNT, .bytes = 20000,
    };
  }
}

int main(void) {
  plan_the_day();
  branchline_Simulation simulation = start(&scenario);
  branchline_Simulation_run_until(&simulation, 24 * HOURS);

  int64_t offered = 0;
  for (int i = 0; i < CLASS_COUNT; i++) {
    branchline_PacketCounts counts =
      branchline_Simulation_class_report(&simulation, i).value.packets;
    assert(counts.offered == counts.delivered + counts.dropped_by_queue + counts.dropped_by_outage);
    offered += counts.offered;
  }

  int64_t sent = CALL_COUNT * 15000;
  for (int i = 0; i < TRANSFER_COUNT; i++) {
    branchline_TransferReport report = branchline_Simulation_transfer_report(&simulation, i).value;
    assert(report.duration.is_some && report.bytes_delivered == transfers[i].bytes);
    sent += report.packets_sent;
  }
  assert(offered == sent);

  branchline_SwitchList switches = branchline_Simulation_switches(&simulation);
  assert(switches.size == 2 * OUTAGES_A_DAY);
  branchline_drop_SwitchList(&switches);
  branchline_drop_Simulation(&simulation);
  printf("All %" PRId64 " packets of a busy day are accounted for.\n", offered);
}
