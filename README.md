# branchline

A library for C that tells you whether calls will survive when a branch office falls back to its spare connection. You give it two links, traffic classes, calls, transfers and outages. It queues each packet, shares the line by priority and deficit round robin, slows senders down after losses as TCP Reno does, and moves between the links as its probes fail and succeed. It returns delays, transfer times and the gaps that a caller would hear.

It uses no devices, files or clock, and draws the phones' jitter from the scenario's seed, so a scenario always gives the same results. It models the crowded direction of the line, and NOTES.md has its other assumptions.

## Try it
Build the library and the demo:

```sh
stet release --lib c branchline.stet -o out
cc -O2 -iquote out hosts/c/fallback.c out/branchline_rt.c out/libbranchline.a -pthread -o out/fallback
out/fallback 1000 4
out/fallback 1000 6
```

The arguments are the standby link's speed in kbit/s, and the number of calls. Four calls each lose about 1.2 s while the router notices the outage, and are clear after that. Six are more than the demo's priority allowance, so they break up even on the main link. They have jitter, so they share the loss, at 18 to 20 s of silence each.

## Use it
This program is compiled in the same way. Times are in microseconds.

```c
#include "branchline.h"
#include <stdio.h>

#define MS INT64_C(1000)

int main(void) {
  branchline_TrafficClass classes[] = {
    {.service = {.kind = branchline_Service_priority}, .queue_limit = 16},
    {.service = {.kind = branchline_Service_round_robin, .round_robin = 1500}, .queue_limit = 64},
  };
  branchline_Outage outage = {.start = 10000 * MS, .duration = 20000 * MS};
  branchline_Call call = {.traffic_class = 0, .duration = 60000 * MS, .packet_bytes = 200,
                          .packet_interval = 20 * MS, .playout_delay = 150 * MS,
                          .jitter = 20 * MS - 1};
  branchline_Transfer backup = {.traffic_class = 1, .bytes = 30000000};
  branchline_Scenario scenario = {
    .main = {.bits_per_second = 8000000, .delay = 10 * MS, .outages = {.data = &outage, .size = 1}},
    .standby = {.bits_per_second = 800000, .delay = 40 * MS},
    .probing = {.interval = 1000 * MS, .timeout = 500 * MS,
                .failures_to_leave = 2, .successes_to_return = 3},
    .classes = {.data = classes, .size = 2},
    .priority_allowance = {.bits_per_second = 2000000, .burst_bytes = 8000},
    .standby_allowance = {.is_some = true, .value = {.bits_per_second = 240000, .burst_bytes = 3000}},
    .calls = {.data = &call, .size = 1},
    .transfers = {.data = &backup, .size = 1},
    .seed = 1,
  };

  // Without TRY, a number that's out of range, such as a speed of 0, would abort the process.
  branchline_SimulationOrProblem made;
  if (branchline_TRY(NULL, made = branchline_Simulation_new(&scenario)) != branchline_RETURNED) {
    fprintf(stderr, "%s\n", branchline_stopped());
    return 1;
  }
  if (made.kind == branchline_SimulationOrProblem_failed) {
    branchline_Text message = branchline_Problem_message(&made.failed);
    fprintf(stderr, "%.*s\n", (int)message.size, message.data);
    branchline_drop_Text(&message);
    return 1;
  }

  branchline_Simulation_run_until(&made.ok, 90000 * MS);
  branchline_CallReport heard = branchline_Simulation_call_report(&made.ok, 0).value;
  printf("The longest gap is %.2f s.\n", heard.longest_gap / 1e6);  // 1.52 s

  branchline_drop_CallReport(&heard);
  branchline_drop_Simulation(&made.ok);
}
```

out/branchline.h describes every field. Classes, calls and transfers are named by their positions in the scenario. A teller's request is just a small transfer.

| `branchline_Simulation_…` | What it does |
|-|-|
| `new` | Checks a scenario, and starts it at time 0 |
| `run_until` | Moves time forward. You can read the reports between calls |
| `watch_until` | The same, and calls your function as each packet is queued, sent, delivered or dropped |
| `class_report` | Where a class's packets are, and their delays, with percentiles |
| `transfer_report` | A transfer's progress, how long it took, and what it resent |
| `call_report` | Each gap in a call. Free it with `branchline_drop_CallReport` |
| `switches` | Each move between the links. Free it with `branchline_drop_SwitchList` |
| `now`, `active_link` | The time, and the link that's in use |

A day with 1,000 calls, 100,000 teller requests and a 50 GB backup is 50 million packets, and takes about 9 s and 75 MB (hosts/c/busy_day.c). No time can be more than `max_time`, which is 876,600 hours. Probes go on after the traffic has ended, and each is simulated, so run until the end of your study and not until that limit.

## Plan a study
**Give each call a jitter of just under its packet interval,** such as 19,999 µs for 20 ms, to see whether the calls fit. Each packet is then offered late by a time that's drawn evenly from 0 to the jitter. Try a few values of the scenario's `seed`, which is any `uint64_t`.

With no jitter, a full queue can drop the same call's packet every time. **A little jitter may still leave some calls looking clear on an overloaded line.** Here six calls, with their starts spread evenly over 20 ms, share a line that has room for five:

| Jitter | Packets that each call misses, of 3,000 (seed 0) |
|-|-|
| 0 | 2984, 0, 0, 0, 0, 0 |
| 1 ms | 337, 2083, 564, 0, 0, 0 |
| 5 ms | 380, 178, 338, 664, 792, 633 |
| 19,999 µs | 496, 499, 489, 520, 488, 493 |

With uneven starts, even 5 ms can leave a call clear. So once a class has queue drops, a call without gaps doesn't show that it's safe.

Jitter uses up playout delay, since a packet that's offered late is played no later. If the playout delay has less than an interval to spare, that much jitter causes gaps by itself, so use as much as there's room for. A class's delays count from when a packet is offered, so they leave the jitter out.

**Give the standby link its own allowance.** Without `standby_allowance`, both links share `priority_allowance` and its credit, and one that suits the main link can starve the tellers on the standby. Beside 13 calls on 1 Mbit/s, 2,000 bytes take 40 s with a shared 2 Mbit/s, and 87 ms with a standby allowance of 400 kbit/s. The calls pay for that, since only five fit in it.

**Transfer times have two faults:**
- There's no handshake, so a request is about a round trip quicker than on a new TCP connection.
- Many transfers that start in one microsecond stay in step, and take far longer. Of 1,000 requests of 20,000 bytes on 20 Mbit/s, the slowest takes 11 minutes if they start together, and 15 s if they start 1 ms apart. Spread their starts as they would really come. A microsecond apart isn't enough.

## What's proved
These hold of the simulation that C calls, for every scenario and however it's run, as long as its calls return. They're claimed of the *history*, which is all that has happened to each packet. It's proved that a watcher is told just that history, once and in order. The claims take each packet's word for its class and its size, and that those are its call's or its transfer's is only tested. The claims are in branchline.stet, and most of their terms are in network/history.stet, network/prober.stet and traffic/listener.stet.

- **No packet goes missing.** In every class report, the packets offered equal those delivered, dropped, queued and in flight, and each count agrees with the history. The last two are counted from the real queues and links. The proof counts packets, so that each one keeps its identity and its place in the queue is only tested.
- **Resent bytes count once.** A transfer's progress is the bytes before the first one that hasn't been delivered, and it's reported as finished just when they all have. A second copy of a packet changes nothing at the far end. How long it took is only tested.
- **Priority traffic keeps to each link's allowance, however often traffic moves.** In any stretch of time, the priority packets that begin to be sent on a link while another class waits come to at most that link's burst plus its rate for that time. Without a standby allowance, that's true of both links' packets together.
- **Traffic returns to the main link just when the required run of successful probes is complete,** and leaves it just when the run of failures is. That covers when each probe is sent, whether it succeeds, given the scenario's outages, and when the router knows. It's true of `active_link` and `switches` after each run, and of the link that each packet is sent on. Traffic never returns to a link that's down at that moment, and never leaves a main link that has no outages and answers in time.
- **Busy classes share the line in proportion to their quanta.** While two round robin classes both have packets queued, neither gets ahead of the other by as much as one round plus a 1,500-byte packet for each. No time passes while a packet waits and the line is free. Each packet has the line to itself for as long as its link's speed needs, to within a microsecond. That those fractions don't add up is only tested.
- **A call's gaps are exactly the speech that wasn't delivered in time to be played.** Neighboring gaps are joined, and `packets_due`, `packets_missed`, `silence` and `longest_gap` are exact. That holds with any jitter. That the phone offers each packet, and at the time that was drawn for it, is only tested.
- **A scenario is refused only if it contradicts itself,** in one of the four ways that `Problem` lists, and then it always is. The problem that's reported is a real one, of the call or transfer that it names.

These are proved of one part alone:
- **A sender sends only when its window has room.** A timeout shrinks that to one packet. Finding that any packet was lost shrinks it to half or less, or to two packets, unless it has slowed down since it sent that packet. No other acknowledgment shrinks it, and only an acknowledgment makes it grow. It takes as arrived just what the acknowledgments say, and the far end vouches for nothing that it lacks. That it's given the right acknowledgments and timeouts is only tested.
- **A sender's deadline is looked at only when the next reply and the next arrival are both later.** That the agenda and the links give their earliest first is only tested.
- **The next priority packet goes first whenever its link has credit for it.** Credit starts at a whole burst, and builds up at the allowance's full rate. A link with its own credit never pays for the other's packets.
- **The time that's drawn for a phone's packet is never early, and is late by at most the jitter,** however long the call. In a scenario that's accepted, it's before the next packet's.
- **To choose a packet, the turn goes round the classes at most once,** however small their quanta are.
- **A packet that's sent is given its link's delay,** and is marked as lost just if an outage of that link touches its journey. That it then arrives on time is only tested.

The proofs of `watch_until` use two watchers, one that does nothing and one that keeps each event. They can't see your C function, which must not use the simulation.

## What's only tested
Besides what's named above, these are only tested: the reported delays, when a queue is full, the order of events within a microsecond, the timing and loss of acknowledgments, a sender's timeouts and what it resends, that transfers finish, and that running in steps changes nothing. So is the draw: that it's even, what it depends on, and that calls and seeds don't share a pattern.

The tests in tests/ generate small, crowded scenarios, and work out the right answers without the library's helpers:
- rules.tests checks the packet counts, transfers, allowances, jitter, switches, link timing, each packet's class and size, whole call reports and delays against what a watcher sees.
- senders.tests compares each packet that a transfer offers, and its time, with a plain sender's.
- queues.tests compares each drop and each choice of a packet with those of plain queues.

jitter.tests and allowances.tests have the owner's worked examples, and test/hosts.sh runs the C programs.

## What's checked at run time
The range of each number is checked as it comes in from C. Each step checks that the clock doesn't go back, and the proofs above rely on that. Internal indexes and counts have run-time checks too, so the library isn't proved never to panic, nor that a run ends.
