// Will the calls survive? Simulates two minutes at a branch whose main link fails, comes back, and
// briefly fails again, while the phones, the tellers and a backup are all busy.
//
//     fallback [STANDBY_KBITS [CALLS]]
#include "branchline.h"

#include <errno.h>
#include <inttypes.h>
#include <stdio.h>
#include <stdlib.h>

#define MS INT64_C(1000)
#define SECONDS (1000 * MS)
#define STUDY (120 * SECONDS)
#define STEP (10 * SECONDS)
#define ALLOWANCE 400000

enum { VOICE, TELLER, BACKUP, CLASS_COUNT };
static const char *const class_names[] = {"voice", "teller", "backup"};

// The first transfers are the tellers' requests, and the backup comes after them.
enum { REQUEST_COUNT = 60 };

static double seconds(branchline_Duration time) { return (double)time / SECONDS; }
static double milliseconds(branchline_Duration time) { return (double)time / MS; }

static const char *link_name(branchline_LinkName link) {
  return link == branchline_LinkName_main ? "main" : "standby";
}

static branchline_Simulation start(int64_t standby_bits_per_second, int call_count) {
  branchline_TrafficClass classes[] = {
    [VOICE] = {.service = {.kind = branchline_Service_priority}, .queue_limit = 16},
    [TELLER] = {.service = {.kind = branchline_Service_round_robin, .round_robin = 4500},
                .queue_limit = 64},
    [BACKUP] = {.service = {.kind = branchline_Service_round_robin, .round_robin = 1500},
                .queue_limit = 64},
  };
  branchline_Outage outages[] = {
    {.start = 30 * SECONDS, .duration = 40 * SECONDS},
    {.start = 73 * SECONDS, .duration = 2 * SECONDS},
  };

  // These are G.711 calls, of 80 kbit/s each. Real phones aren't in step, so their starts differ.
  // With nearly a whole interval of jitter, no call's start can shelter it from a full queue.
  branchline_Call *calls = calloc((size_t)call_count, sizeof *calls);
  if (!calls) {
    perror("fallback");
    exit(1);
  }
  for (int i = 0; i < call_count; i++) {
    calls[i] = (branchline_Call){
      .traffic_class = VOICE, .start = 20 * MS * i / call_count, .duration = STUDY,
      .packet_bytes = 200, .packet_interval = 20 * MS, .playout_delay = 150 * MS,
      .jitter = 20 * MS - 1,
      .patience = {.is_some = true, .value = {.silence = 3 * SECONDS, .window = 10 * SECONDS}},
    };
  }

  branchline_Transfer transfers[REQUEST_COUNT + 1];
  for (int i = 0; i < REQUEST_COUNT; i++) {
    transfers[i] = (branchline_Transfer){
      .traffic_class = TELLER, .start = STUDY * i / REQUEST_COUNT, .bytes = 20000,
    };
  }
  transfers[REQUEST_COUNT] = (branchline_Transfer){.traffic_class = BACKUP, .bytes = 150000000};

  // The standby link's budget is within the allowance, and leaves a fifth of the link for the
  // tellers. The main link has none, so it admits every call.
  int64_t budget = standby_bits_per_second * 4 / 5;
  if (budget > ALLOWANCE) budget = ALLOWANCE;

  branchline_Scenario scenario = {
    .main = {.bits_per_second = 20000000, .delay = 8 * MS, .outages = {.data = outages, .size = 2}},
    .standby = {.bits_per_second = standby_bits_per_second, .delay = 45 * MS,
                .call_budget = {.is_some = true, .value = budget}},
    .probing = {.interval = 500 * MS, .timeout = 200 * MS,
                .failures_to_leave = 3, .successes_to_return = 10},
    .classes = {.data = classes, .size = CLASS_COUNT},
    .priority_allowance = {.bits_per_second = ALLOWANCE, .burst_bytes = 4000},
    .calls = {.data = calls, .size = (size_t)call_count},
    .transfers = {.data = transfers, .size = REQUEST_COUNT + 1},
  };
  branchline_SimulationOrProblem made = branchline_Simulation_new(&scenario);
  free(calls);
  if (made.kind == branchline_SimulationOrProblem_failed) {
    branchline_Text message = branchline_Problem_message(&made.failed);
    fprintf(stderr, "fallback: %.*s\n", (int)message.size, message.data);
    branchline_drop_Text(&message);
    exit(1);
  }
  return made.ok;
}

static void count_delivered(void *context, const branchline_PacketEvent *event) {
  int64_t *bytes_by_class = context;
  if (event->stage.kind == branchline_Stage_delivered) {
    bytes_by_class[event->packet.traffic_class] += event->packet.bytes;
  }
}

static void run_and_print_rates(branchline_Simulation *simulation) {
  puts("Until  Link      Voice  Teller  Backup  (kbit/s delivered)");
  for (branchline_Duration end = STEP; end <= STUDY; end += STEP) {
    int64_t bytes[CLASS_COUNT] = {0};
    branchline_Simulation_watch_until(simulation, end, count_delivered, bytes);
    printf("%4.0fs  %-7s", seconds(end), link_name(branchline_Simulation_active_link(simulation)));
    for (int i = 0; i < CLASS_COUNT; i++) printf("%8.0f", (double)bytes[i] * 8 / milliseconds(STEP));
    putchar('\n');
  }
}

static void print_switches(const branchline_Simulation *simulation) {
  branchline_SwitchList switches = branchline_Simulation_switches(simulation);
  putchar('\n');
  for (size_t i = 0; i < switches.size; i++) {
    printf("At %.2fs traffic moved to the %s link.\n", seconds(switches.data[i].at),
           link_name(switches.data[i].to));
  }
  branchline_drop_SwitchList(&switches);
}

static void print_classes(const branchline_Simulation *simulation) {
  puts("\nClass   Delivered  Queue drops  Outage drops  Median ms   p99 ms");
  for (int i = 0; i < CLASS_COUNT; i++) {
    branchline_ClassReport report = branchline_Simulation_class_report(simulation, i).value;
    printf("%-7s%10" PRId64 "%13" PRId64 "%14" PRId64, class_names[i], report.packets.delivered,
           report.packets.dropped_by_queue, report.packets.dropped_by_outage);
    if (report.delays.is_some) {
      printf("%11.1f%9.1f", milliseconds(report.delays.value.median),
             milliseconds(report.delays.value.p99));
    }
    putchar('\n');
  }
}

static void print_transfers(const branchline_Simulation *simulation) {
  int finished = 0;
  branchline_Duration slowest = 0;
  for (int i = 0; i < REQUEST_COUNT; i++) {
    branchline_TransferReport request = branchline_Simulation_transfer_report(simulation, i).value;
    if (!request.duration.is_some) continue;
    finished++;
    if (request.duration.value > slowest) slowest = request.duration.value;
  }
  printf("\n%d of %d teller requests finished", finished, REQUEST_COUNT);
  if (finished > 0) printf(", the slowest in %.2fs", seconds(slowest));
  puts(".");

  branchline_TransferReport backup =
    branchline_Simulation_transfer_report(simulation, REQUEST_COUNT).value;
  if (backup.duration.is_some) {
    printf("The backup took %.1fs", seconds(backup.duration.value));
  } else {
    printf("The backup is unfinished, at %.1f MB", (double)backup.bytes_delivered / 1e6);
  }
  printf(", and resent %" PRId64 " packets.\n", backup.packets_resent);
}

static void print_outcome(branchline_Outcome outcome) {
  switch (outcome.kind) {
  case branchline_Outcome_not_started:
    puts("not started");
    break;
  case branchline_Outcome_in_progress:
    puts("in progress");
    break;
  case branchline_Outcome_completed:
    printf("completed at %.2fs\n", seconds(outcome.completed));
    break;
  case branchline_Outcome_blocked:
    printf("blocked at %.2fs\n", seconds(outcome.blocked));
    break;
  case branchline_Outcome_cut:
    printf("cut at %.2fs\n", seconds(outcome.cut));
    break;
  case branchline_Outcome_hung_up:
    printf("hung up at %.2fs\n", seconds(outcome.hung_up));
    break;
  }
}

static void print_calls(const branchline_Simulation *simulation, int call_count) {
  puts("\nCall   Gaps  Longest  Silence  Outcome");
  for (int i = 0; i < call_count; i++) {
    branchline_CallReport report = branchline_Simulation_call_report(simulation, i).value;
    printf("%4d%7zu%8.2fs%8.2fs  ", i, report.gaps.size, seconds(report.longest_gap),
           seconds(report.silence));
    print_outcome(report.outcome);
    branchline_drop_CallReport(&report);
  }

  branchline_OutcomeReport counts = branchline_Simulation_outcome_report(simulation);
  printf("\n%" PRId64 " of %d calls survived: %" PRId64 " blocked, %" PRId64 " cut, %" PRId64
         " hung up.\n", counts.completed, call_count, counts.blocked, counts.cut, counts.hung_up);
}

static _Noreturn void usage(void) {
  fputs("usage: fallback [STANDBY_KBITS [CALLS]], where each is a positive number\n", stderr);
  exit(2);
}

static int positive(const char *text) {
  char *end;
  errno = 0;
  long number = strtol(text, &end, 10);
  if (errno || *end || number < 1 || number > INT32_MAX) usage();
  return (int)number;
}

int main(int argc, char **argv) {
  if (argc > 3) usage();
  int standby_kbits = argc > 1 ? positive(argv[1]) : 1000;
  int call_count = argc > 2 ? positive(argv[2]) : 4;

  branchline_Simulation simulation = start(standby_kbits * INT64_C(1000), call_count);
  run_and_print_rates(&simulation);

  // Give the last words time to be played.
  branchline_Simulation_run_until(&simulation, STUDY + 1 * SECONDS);
  print_switches(&simulation);
  print_classes(&simulation);
  print_transfers(&simulation);
  print_calls(&simulation, call_count);
  branchline_drop_Simulation(&simulation);
}
