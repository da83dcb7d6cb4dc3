# branchline

A library for C that tells you whether calls will survive when a branch office falls back to its spare connection. You give it two links, traffic classes, calls, transfers and outages. It queues each packet, shares the line by priority and deficit round robin, slows senders down after losses as TCP Reno does, and moves between the links as its probes fail and succeed, or for a drill. It admits only the calls that fit a link's budget, and lets callers hang up when they've heard too much silence. It returns delays, transfer times, the gaps that a caller would hear, and which calls survived.

It uses no devices, files or clock, and draws the phones' jitter from the scenario's seed, so a scenario always gives the same results. It models the crowded direction of the line, and NOTES.md has its other assumptions.

## Try it
Build the library and the demo:

```sh
stet release --lib c branchline.stet -o out
cc -O2 -iquote out hosts/c/fallback.c out/branchline_rt.c out/libbranchline.a -pthread -o out/fallback
out/fallback 1000 4
out/fallback 1000 6
out/fallback 1000 12
```

The arguments are the standby link's speed in kbit/s, and the number of calls. Four calls each lose about 1.2 s while the router notices the outage, and are clear after that. Six are more than the demo's priority allowance, so they break up even on the main link. They have jitter, so they share the loss, at about 6 s of silence each, until the standby link's budget cuts one and the other five are clear. With twelve, eight callers run out of patience, which is 3 s in 10 s, before the main link even fails.

## Use it
This program is compiled in the same way. Times are in microseconds.

```c
#include "branchline.h"
#include <stdio.h>

#define MS INT64_C(1000)

int main(void) {
  branchline_TrafficClass classes[] = {
    {.service = {.kind = branchline_Service_priority}, .queue_limit = 16},
    {.service = {.kind = branchline_Service_round_robin, .round_robin = 1500}, .queue_limit = 64},
  };
  branchline_Outage outage = {.start = 10000 * MS, .duration = 20000 * MS};
  branchline_Call call = {.traffic_class = 0, .duration = 60000 * MS, .packet_bytes = 200,
                          .packet_interval = 20 * MS, .playout_delay = 150 * MS,
                          .jitter = 20 * MS - 1,
                          .patience = {.is_some = true,
                                       .value = {.silence = 3000 * MS, .window = 10000 * MS}}};
  branchline_Transfer backup = {.traffic_class = 1, .bytes = 30000000};
  branchline_Scenario scenario = {
    .main = {.bits_per_second = 8000000, .delay = 10 * MS, .outages = {.data = &outage, .size = 1}},
    .standby = {.bits_per_second = 800000, .delay = 40 * MS,
                .call_budget = {.is_some = true, .value = 240000}},
    .probing = {.interval = 1000 * MS, .timeout = 500 * MS,
                .failures_to_leave = 2, .successes_to_return = 3},
    .classes = {.data = classes, .size = 2},
    .priority_allowance = {.bits_per_second = 2000000, .burst_bytes = 8000},
    .standby_allowance = {.is_some = true, .value = {.bits_per_second = 240000, .burst_bytes = 3000}},
    .calls = {.data = &call, .size = 1},
    .transfers = {.data = &backup, .size = 1},
    .seed = 1,
  };

  // Without TRY, a number that's out of range, such as a speed of 0, would abort the process.
  branchline_SimulationOrProblem made;
  if (branchline_TRY(NULL, made = branchline_Simulation_new(&scenario)) != branchline_RETURNED) {
    fprintf(stderr, "%s\n", branchline_stopped());
    return 1;
  }
  if (made.kind == branchline_SimulationOrProblem_failed) {
    branchline_Text message = branchline_Problem_message(&made.failed);
    fprintf(stderr, "%.*s\n", (int)message.size, message.data);
    branchline_drop_Text(&message);
    return 1;
  }

  branchline_Simulation_run_until(&made.ok, 90000 * MS);
  branchline_CallReport heard = branchline_Simulation_call_report(&made.ok, 0).value;
  printf("The longest gap is %.2f s.\n", heard.longest_gap / 1e6);  // 1.52 s
  if (heard.outcome.kind == branchline_Outcome_completed) puts("The call survived.");

  branchline_drop_CallReport(&heard);
  branchline_drop_Simulation(&made.ok);
}
```

out/branchline.h describes every field. Classes, calls and transfers are named by their positions in the scenario. A teller's request is just a small transfer. The probes' `timeout` has to be at least the main link's round trip, which is twice its delay, or the scenario is refused, since no probe could ever succeed.

| `branchline_Simulation_…` | What it does |
|-|-|
| `new` | Checks a scenario, and starts it at time 0 |
| `run_until` | Moves time forward. You can read the reports between calls |
| `watch_until` | The same, and calls your function as each packet is queued, sent, delivered or dropped |
| `class_report` | Where a class's packets are, and their delays, with percentiles |
| `transfer_report` | A transfer's progress, how long it took, and what it resent |
| `call_totals` | A call's outcome so far, its packets due and missed, its silence and its longest gap |
| `call_report` | The same, with a list of its gaps. Free it with `branchline_drop_CallReport` |
| `outcome_report` | How many calls are not started, in progress, completed, blocked, cut and hung up |
| `switches` | Each move between the links. Free it with `branchline_drop_SwitchList` |
| `now`, `active_link` | The time, and the link that's in use |

**At every step, as for a graph, read `call_totals` and `outcome_report`.** They take no longer as the gaps or the calls grow in number, and there's nothing to free. Keep `call_report` and `switches` for the end, since each builds its whole list every time. Six broken-up calls of 4 hours run in about a second, even if their totals are read every simulated second, but take about a minute if their reports are (hosts/c/tests/test_reading_speed.c has that study).

A day with 1,000 calls, 100,000 teller requests and a 50 GB backup is 50 million packets, and takes about 9 s and 75 MB (hosts/c/tests/test_busy_day.c). A day of 100,000 calls of 5 s, with budgets and patience, takes about 4 s (hosts/c/tests/test_many_calls.c). No time can be more than `max_time`, which is 876,600 hours. Probes go on after the traffic has ended, and each is simulated, so run until the end of your study and not until that limit.

## Plan a study
**A call has survived if it's completed.** Otherwise it ends as *blocked* if it didn't fit in the link's `call_budget` at its start, as *cut* if it lost its room later, or as *hung up* if its caller's `patience` ran out. Each comes with its time. When there isn't room for all, calls of higher `rank` come first, and then those that started earlier.

**A call without a patience completes however badly it breaks up,** even if nothing is heard at all. So give each call one, such as 3 s of silence in 10 s, before you count the survivors. Make the silence longer than the router takes to notice an outage, unless that should end every call. A completed call can still have had many gaps: one that steadily loses a sixth of its speech doesn't reach 3 s in 10 s.

**Size each link's budget to fit within its allowance.** A budget only counts calls, and reserves nothing for them, so one that's too large admits calls that then break up.
- A call needs its packet's bits per interval, which is 80,000 bit/s for 200 bytes every 20 ms. Make the budget no more than the rate of that link's allowance, less any transfers that have priority, since they use the allowance and not the budget. Calls in other classes use the budget and not the allowance.
- Keep it below the link's speed too, by as much as the tellers need.

**Give the burst and the queue the same room for each call: two packets, plus as many as it offers while the slower link sends 1,500 bytes,** rounded up. Jitter can bring two together, and more pile up behind another class's packet, which is never interrupted. For 200 bytes every 20 ms, each call needs:

| Slower link | Time to send 1,500 bytes | Queue | Burst |
|-|-|-|-|
| 600 kbit/s or more | Up to 20 ms | 3 | 600 |
| 512 kbit/s | 23.4 ms | 4 | 800 |
| 256 kbit/s | 46.9 ms | 5 | 1,000 |

Multiply by the most calls that are in progress at once, on either link, and give each link's allowance that burst. A call that's cut goes on counting, since the packets that it has offered still use the queue and the credit. If the calls differ, size the burst for the largest packet and the shortest interval, and let the queue hold a whole burst of the smallest packets.

Calls that are sized like this have no gap, even if they need the whole allowance. That assumes:
- **Enough playout delay.** It has to cover the call's jitter, the longer of the links' delays, and the time that the slower link takes to send 1,500 bytes and two of the largest packets for each call that you counted. For one call on 256 kbit/s, with 20 ms of jitter and a delay of 40 ms, that's 120 ms.
- **Calls that fit.** Those in progress need no more than the link's speed, or the rate of its allowance. The budgets above see to that.
- **No other priority traffic.** The calls are all in one priority class, and no transfer has priority.
- **Healthy links.** Neither has an outage. There can be a drill, on a standby link that's no quicker than the main one.

The rule is for the worst case, so smaller sizes often work. Here twelve calls of a minute, with 19,999 µs of jitter and a patience of 3 s in 10 s, run beside a backup. The main link fails after 10 s, and they fall back to 1 Mbit/s. The standby allowance is 400 kbit/s, and 1.5 s is lost before traffic moves:

| Standby budget | Burst | Queue | Calls kept | What each hears |
|-|-|-|-|-|
| 400,000 | 4,000 | 16 | 5 | Just that one gap |
| 480,000 | 4,000 | 16 | 6 | 9 to 10 s of silence, though all are completed |
| 400,000 | 4,000 | 4 | 5 | About 3 s of silence |
| 400,000 | 200 | 16 | 5 | So little that all hang up |

**Give each call a jitter of just under its packet interval,** such as 19,999 µs for 20 ms, to see whether the calls fit. Each packet is then offered late by a time that's drawn evenly from 0 to the jitter. Try a few values of the scenario's `seed`, which is any `uint64_t`.

With no jitter, a full queue can drop the same call's packet every time. **A little jitter may still leave some calls looking clear on an overloaded line.** Here six calls, with their starts spread evenly over 20 ms, share a line that has room for five:

| Jitter | Packets that each call misses, of 3,000 (seed 0) |
|-|-|
| 0 | 2984, 0, 0, 0, 0, 0 |
| 1 ms | 337, 2083, 564, 0, 0, 0 |
| 5 ms | 380, 178, 338, 664, 792, 633 |
| 19,999 µs | 496, 499, 489, 520, 488, 493 |

With uneven starts, even 5 ms can leave a call clear. So once a class has queue drops, a call without gaps doesn't show that it's safe.

**Without jitter, calls can also shut a transfer out** of an overloaded class that it shares with them. Its timeouts stay in step with the calls, so it can find the queue full at every try, for as long as they last. Beside those six calls, in a round robin class with a queue of 16, a request of 2,000 bytes delivers nothing in ten minutes. With 19,999 µs of jitter it takes 7 s. So give the calls jitter even if you only want the transfers' times.

Jitter uses up playout delay, since a packet that's offered late is played no later. If the playout delay has less than an interval to spare, that much jitter causes gaps by itself, so use as much as there's room for. A class's delays count from when a packet is offered, so they leave the jitter out.

**Give the standby link its own allowance.** Without `standby_allowance`, both links share `priority_allowance` and its credit, and one that suits the main link can starve the tellers on the standby. Beside 13 calls on 1 Mbit/s, 2,000 bytes take 40 s with a shared 2 Mbit/s, and 87 ms with a standby allowance of 400 kbit/s. The calls pay for that, since only five fit in it.

**A quantum is bytes, and not a rate.** It's what a round robin class may send in each round, so write the shares as small numbers, such as 1,500, 3,000 and 7,500 for 1:2:5. **A class whose queue empties loses its share** of that round to the others, and never gets it back. Large quanta make that happen even to a backup, and no scenario is refused for it, so keep to both of these limits:
- **Make a quantum at most half of what its queue holds.** That's 750 bytes for each packet of `queue_limit`, or 48,000 for a queue of 64. With that queue on 8 Mbit/s, three backups with quanta of 50,000, 100,000 and 250,000 get 1.2, 0.6 and 6.2 Mbit/s, and not 1, 2 and 5.
- **Make all the quanta together at most what the link sends in 200 ms,** at the speed that priority traffic leaves. That's 25,000 bytes for each Mbit/s. In a longer round, a sender can time out while it waits for its turn, and then its queue empties however deep it is.

Over a long study, backups then get their shares of the line to within 5%, if each queue holds at least 8 packets, and twice what the link sends in a round trip. With a shorter queue, a sender that slows down can leave it empty, whatever the quanta.

**Write a rehearsal as a drill, and not as an outage.** A drill moves traffic to the standby link at its start, even if that's down, and the move loses no packet. A scenario can have one, and one that's left zeroed does nothing. With this in place of the outage in the program above, the call has no gap:

```c
scenario.drill = (branchline_Drill){.start = 10000 * MS, .duration = 20000 * MS};
```

- **The standby link's budget can cut calls in a drill,** just as in a real fall back. Those that don't fit are cut at its start, new ones can be blocked until traffic returns, and neither comes back. The standby link's speed and allowance apply too.
- **Traffic can stay on the standby link after the drill's end.** It returns then only if the latest `successes_to_return` probes have all succeeded, and otherwise as soon as they have. So one failed probe near the end delays it, and so does a drill that ends before that many probes have. `switches` says when it really returned.

**Transfer times have two faults:**
- There's no handshake, so a request is about a round trip quicker than on a new TCP connection.
- Many transfers that start in one microsecond stay in step, and take far longer. Of 1,000 requests of 20,000 bytes on 20 Mbit/s, the slowest takes 11 minutes if they start together, and 15 s if they start 1 ms apart. Spread their starts as they would really come. A microsecond apart isn't enough.

## What's proved
These hold of the simulation that C calls, for every scenario and however it's run, as long as the library's functions return. They're about the *history*: the record of each packet being queued, sent, delivered or dropped. It's proved that `watch_until` reports each event of its run once and in order.

The rules rely on two things that are only tested: that each packet has the class, size and number that its call or transfer should give it, and that a packet arrives when it's due.

- **No packet goes missing.** In every class report, the packets offered equal those delivered, dropped, queued and in flight, and each count agrees with the history. The last two are counted from the real queues and links. Only the counts are proved. That each packet keeps its identity and its place in the queue is only tested.
- **Resent bytes count once.** A transfer's progress is the bytes before the first one that hasn't been delivered, and it's reported as finished just when they all have. A second copy of a packet changes nothing at the far end. How long the transfer took is only tested.
- **Priority traffic keeps to each link's allowance while a round robin class waits,** however often traffic moves. In any stretch of time, the priority packets that go ahead of such a class on a link come to at most that link's burst plus its rate for that time. Without a standby allowance, that's true of both links' packets together. The allowance doesn't protect one priority class from another.
- **Traffic returns to the main link just when the latest probes are the required run of successes and no drill is on,** and leaves it just when the run of failures is complete or a drill starts. That covers when each probe is sent, whether it succeeds, and when the router knows. It's true of `active_link` and `switches` after each run, and of the link that each packet is sent on.
- **Traffic never returns to a main link that's down at that moment, except at a drill's end.** Only a drill takes it off a main link that has no outages.
- **No packet begins to be sent on the main link during a drill.** A drill changes no move before its start, and one of no length changes none at all. That the other results are unchanged in those two cases is only tested.
- **Busy classes share the line in proportion to their quanta.** While two round robin classes both have packets queued, neither gets ahead of the other by as much as one round plus a 1,500-byte packet for each. That says nothing of a class whose queue empties.
- **A call's gaps are exactly the speech that wasn't delivered in time to be played,** with any jitter. Neighboring gaps are joined, and `packets_due`, `packets_missed`, `silence` and `longest_gap` are exact. For a call that's blocked, cut or hung up, they cover just the packets that were to be played before then. That the phone offers each packet, at the time that was drawn for it, is only tested.
- **A call's totals are exactly its full report's,** and there are none for a call that doesn't exist. Reading them, or the counts of outcomes, changes nothing. That it's quick, however many gaps or calls there are, is only tested.
- **The calls in progress never need more than the budget of the link in use,** after each run, whenever time passes, and whenever a phone speaks.
- **Every call has one outcome, which never changes once it has ended.** After each run, every call whose start has come has started or been blocked, and none is still in progress at the end of its duration. A call is completed only at that end, blocked only at its start, and cut only in between. `outcome_report` counts just those outcomes. That a call offers no packet once it's blocked, cut or hung up is only tested.
- **A caller hangs up just when the reported gaps say so:** at the first microsecond in which they fill the patience's `silence` within its `window`, unless the call has ended by then. A call that reaches its end in that microsecond is completed, and one that would be cut in it has hung up.
- **A scenario is refused just when it contradicts itself,** in one of the six ways that `Problem` lists. The problem that's reported is a real one, of the call or transfer that it names. A probe timeout that's too short is reported only if nothing else is wrong. A number that's out of range isn't a `Problem`: it aborts the process, unless you use `branchline_TRY`.

Each of these is proved of one part of the library. That the simulation uses the part correctly is only tested.
- **Applying a budget blocks or cuts no call that would fit beside those kept ahead of it,** by rank, then start, then position. It's only tested that the right link's budget is applied, that this comes after that microsecond's moves, completions and hang-ups, and that nothing else blocks or cuts a call.
- **A sender slows down after a loss.** It sends only when there's room in its *window*, which is how many packets it may have unacknowledged. A timeout shrinks the window to one packet. Finding a lost packet shrinks it to half or less, or to two packets, unless the sender has slowed down since it sent that one. No other acknowledgment shrinks it, and only an acknowledgment makes it grow. That it does grow, and how quickly, is only tested.
- **A sender takes as arrived just what its acknowledgments say,** and the far end acknowledges nothing that it lacks. Its deadline is checked only after the acknowledgments that are due by then.
- **The next priority packet goes first whenever its link's allowance has credit for it.** That's the packet at the front of the first priority class that has any queued. Credit starts at a whole burst, and builds up at the allowance's full rate. A link with its own credit never pays for the other's packets.
- **Each packet has the line to itself for as long as its link's speed needs,** to within a microsecond, and the line isn't then left idle while a packet waits. It's only tested that the rounding doesn't add up, and that the line is free at time 0.
- **A packet that's sent is due after its link's delay,** and is lost just if an outage of that link touches its journey.
- **The time that's drawn for a phone's packet is never early, and is late by at most the jitter,** however long the call. In a scenario that's accepted, it's before the next packet's.
- **To choose a packet, the turn goes round the classes at most once,** however small their quanta are.

The proofs of `watch_until` use two watchers, one that does nothing and one that keeps each event. They can't see your C function, which must not use the simulation.

The main claims are in branchline.stet. Most of their terms are in network/history.stet, network/probe_plan.stet, and listener.stet, patience.stet and switchboard.stet in traffic/.

## What's only tested
Besides what's named above, these are only tested: the reported delays, when a queue is full, the order of events within a microsecond, the timing and loss of acknowledgments, a sender's timeouts and what it resends, that transfers finish, that running in steps changes nothing, and that ranks, and budgets and patience that are never used up, change nothing. So is the draw: that it's even, what it depends on, and that calls and seeds don't share a pattern.

The tests in tests/ generate small, crowded scenarios, and work out the right answers without the library's helpers:
- rules.tests checks the packet counts, transfers, allowances, jitter, switches, link timing, each packet's class and size, whole call reports and delays against what a watcher sees.
- senders.tests compares each packet that a transfer offers, and its time, with a plain sender's.
- queues.tests compares each drop and each choice of a packet with those of plain queues.
- calls.tests compares each call's outcome and report with a plain switchboard's, and checks that phones stop with their calls.

The rule for the burst and the queue is only tested too. tests/sizing.tests follows it in about 2,000 drawn studies on links of 64 kbit/s to 10 Mbit/s, with no allowance or playout delay to spare. The limits on quanta are tested in the same way, in about 200 studies in shares.tests.

jitter.tests, allowances.tests, budgets.tests, patience.tests, drills.tests, probes.tests and totals.tests have the owner's worked examples, and test/hosts.sh runs the C programs.

## What's checked at run time
The range of each number is checked as it comes in from C. Each step checks that the clock doesn't go back, and the proofs above rely on that. Internal indexes and counts have run-time checks too, so the library isn't proved never to panic, nor that a run ends.
