# branchline

This is a library for C that tells you whether calls will survive when a branch office falls back to its spare connection. You describe the links, the traffic and the outages, and it simulates every packet. It returns the delays, the transfer times, the gaps that each caller would hear, and which calls survived.

It uses no devices, files or clock, so a scenario always gives the same results. It models only the crowded direction of the line, and NOTES.md has its other rules.

If you're new, read [Terms](#terms) and [Run a study](#run-a-study). Read [Plan a study](#plan-a-study) before you rely on one of your own. The last two sections say [what's proved](#whats-proved) and [what's only tested](#whats-only-tested).

## Terms
- A **scenario** has a **main link** and a **standby link**. The router sends **probes** on the main link, leaves it after a run of failures, and returns after a run of successes. A **drill** is a rehearsal, which moves traffic to the standby link for a set time.
- A **call** is a steady stream of speech. Its phone offers each packet late by a random time of up to its **jitter**. A packet that hasn't arrived within the **playout delay** is a **gap** in what the caller hears.
- A **transfer** is bytes that all have to arrive, such as a backup or a teller's request. Its sender slows down after a loss, as TCP Reno does.
- Each call and transfer is in a **class**, which has one queue. **Priority** classes go first. **Round robin** classes share the rest, and each may send its **quantum** of bytes in a round.
- An **allowance** limits what the priority classes together may send while another class waits. It has a rate and a **burst**. They earn **credit** at that rate, and the burst is the most that they can save up, in bytes.
- A link's **budget** limits the bits a second that the calls in progress may need. A call that doesn't fit is **blocked** at its start, or **cut** if it loses its room later. Calls of higher **rank** are kept first, and then those that started earlier.
- A caller's **patience** is how much silence makes them **hang up**, such as 3 s in any 10 s.
- A call that reaches the end of its duration is **completed**, which is what it means to survive.

## Run a study
In this study, four calls share the line with a backup, and the main link is down from 10 s to 30 s. The standby link's budget has room for three calls. Times are in microseconds. Save it as study.c:

```c
#include "branchline.h"
#include <stdio.h>

#define MS INT64_C(1000)
#define SECONDS (1000 * MS)

enum { VOICE, DATA };
enum { CALL_COUNT = 4 };

int main(void) {
  branchline_TrafficClass classes[] = {
    [VOICE] = {.service = {.kind = branchline_Service_priority}, .queue_limit = 12},
    [DATA] = {.service = {.kind = branchline_Service_round_robin, .round_robin = 1500},
              .queue_limit = 64},
  };
  branchline_Call calls[CALL_COUNT];
  for (int i = 0; i < CALL_COUNT; i++) {
    calls[i] = (branchline_Call){
      .traffic_class = VOICE, .duration = 60 * SECONDS, .packet_bytes = 200,
      .packet_interval = 20 * MS, .playout_delay = 150 * MS, .jitter = 20 * MS - 1,
      .patience = {.is_some = true, .value = {.silence = 3 * SECONDS, .window = 10 * SECONDS}},
    };
  }
  branchline_Transfer backup = {.traffic_class = DATA, .bytes = 30000000};
  branchline_Outage outage = {.start = 10 * SECONDS, .duration = 20 * SECONDS};
  branchline_Scenario scenario = {
    .main = {.bits_per_second = 8000000, .delay = 10 * MS, .outages = {.data = &outage, .size = 1}},
    .standby = {.bits_per_second = 800000, .delay = 40 * MS,
                .call_budget = {.is_some = true, .value = 240000}},
    .probing = {.interval = 1 * SECONDS, .timeout = 500 * MS,
                .failures_to_leave = 2, .successes_to_return = 3},
    .classes = {.data = classes, .size = 2},
    .priority_allowance = {.bits_per_second = 2000000, .burst_bytes = 2400},
    .standby_allowance = {.is_some = true,
                          .value = {.bits_per_second = 240000, .burst_bytes = 2400}},
    .calls = {.data = calls, .size = CALL_COUNT},
    .transfers = {.data = &backup, .size = 1},
    .seed = 1,
  };

  // Without TRY, a number that's out of range, such as a speed of 0, would abort the process.
  branchline_SimulationOrProblem made;
  if (branchline_TRY(NULL, made = branchline_Simulation_new(&scenario)) != branchline_RETURNED) {
    fprintf(stderr, "%s\n", branchline_stopped());
    return 1;
  }
  if (made.kind == branchline_SimulationOrProblem_failed) {
    branchline_Text message = branchline_Problem_message(&made.failed);
    fprintf(stderr, "%.*s\n", (int)message.size, message.data);
    branchline_drop_Text(&message);
    return 1;
  }

  branchline_Simulation_run_until(&made.ok, 90 * SECONDS);
  for (int i = 0; i < CALL_COUNT; i++) {
    branchline_CallTotals heard = branchline_Simulation_call_totals(&made.ok, i).value;
    printf("Call %d %s, with %.2f s of silence.\n", i,
           heard.outcome.kind == branchline_Outcome_completed ? "survived" : "was lost",
           (double)heard.silence / SECONDS);
  }
  branchline_drop_Simulation(&made.ok);
}
```

Then build the library, and compile and run the study:

```sh
stet release --lib c branchline.stet -o out
cc -O2 -iquote out study.c out/branchline_rt.c out/libbranchline.a -pthread -o out/study
out/study
```

The router takes 1.5 s to notice the outage, and the budget then cuts the last call. So it prints:

```text
Call 0 survived, with 1.52 s of silence.
Call 1 survived, with 1.52 s of silence.
Call 2 survived, with 1.52 s of silence.
Call 3 was lost, with 1.38 s of silence.
```

For a fuller study, with tellers and more reports, copy the demo in hosts/c/fallback.c, and compile it in the same way. Its arguments are the standby link's speed in kbit/s and the number of calls. With `1000 4` every call survives, with `1000 6` one is cut, and with `1000 12` eight callers hang up.

out/branchline.h describes every field. Classes, calls and transfers are named by their positions in the scenario.

| `branchline_Simulation_…` | What it does |
|-|-|
| `new` | Checks a scenario, and starts it at time 0. |
| `run_until` | Moves time forward. You can read the results between runs. |
| `watch_until` | Does the same, and calls your function as each packet is queued, sent, delivered or dropped. That function must not use the simulation. |
| `class_report` | Says where a class's packets are, and gives their delays, with percentiles. |
| `transfer_report` | Gives a transfer's progress, how long it took, and what it resent. |
| `call_totals` | Gives a call's outcome so far, its packets due and missed, its silence and its longest gap. |
| `call_report` | Gives the same, with a list of the gaps. Free it with `branchline_drop_CallReport`. |
| `outcome_report` | Counts the calls that are not started, in progress, completed, blocked, cut and hung up. |
| `switches` | Lists each move between the links. Free it with `branchline_drop_SwitchList`. |
| `now`, `active_link` | Give the time, and the link that's in use. |

## Plan a study

### 1. Describe the links and the failure
The probes' timeout has to be at least twice the main link's delay, and at most their interval, or the scenario is refused. A main link that's mostly down may never be left: with 1.8 s of outage every 2 s and a probe each second, it can be that no two probes in a row fail.

**Write a rehearsal as a drill, and not as an outage.** A drill moves traffic at its start, even if the standby link is down, and the move loses no packet. A scenario can have one. With `.drill = {.start = 10 * SECONDS, .duration = 20 * SECONDS}` in place of the outage above, no call has a gap.
- The standby link's speed, allowance and budget apply as in a real fall back. So a drill can cut and block calls, and they don't come back.
- Traffic returns at the drill's end only if the latest `successes_to_return` probes have all succeeded, and otherwise as soon as they have. It can return into an outage that no probe has found yet.

### 2. Describe the calls
**Give each call a patience,** or it completes even if nothing is heard at all. Make its silence longer than the router takes to notice an outage, unless that should end every call. Look at the survivors' gaps too, since a call that steadily loses a sixth of its speech never reaches 3 s in 10 s.

**Give each call a jitter of just under its packet interval,** such as 19,999 µs for 20 ms, and try a few values of the scenario's `seed`. With less, a full queue can drop the same calls' packets every time, and the others look clear. Here six calls, with their starts spread evenly over 20 ms, share a line that has room for five:

| Jitter | Packets that each call misses, of 3,000 |
|-|-|
| 0 | 2984, 0, 0, 0, 0, 0 |
| 1 ms | 337, 2083, 564, 0, 0, 0 |
| 19,999 µs | 496, 499, 489, 520, 488, 493 |

So once a class has queue drops, a call without gaps doesn't show that it's safe. Jitter uses up playout delay, since a packet that's offered late is played no later. If there's less than an interval to spare, use as much jitter as there's room for.

### 3. Describe the transfers
- **Spread their starts as they would really come.** Of 1,000 requests of 20,000 bytes on 20 Mbit/s, the slowest takes 11 minutes if they start together, and 15 s if they start 1 ms apart. A microsecond apart isn't enough.
- **Give the calls jitter even if you only want the transfers' times.** Without it, calls can shut a transfer out of an overloaded class for as long as they last, since its timeouts stay in step with them.
- There's no handshake, so a request is about a round trip quicker than on a new TCP connection.

### 4. Set each link's allowance and budget
**Give the standby link its own allowance.** Without `standby_allowance`, both links share `priority_allowance` and its credit, which can starve the tellers on the slower link. Beside 13 calls on 1 Mbit/s, 2,000 bytes take 40 s with a shared 2 Mbit/s, and 87 ms with a standby allowance of 400 kbit/s. An allowance doesn't protect one priority class from another, so the first can starve the rest.

**Make each link's budget fit within its allowance.** A budget reserves nothing, so one that's too large admits calls that then break up. A call needs its packet's bits per interval, which is 80,000 bit/s for 200 bytes every 20 ms.
- Keep the budget within the allowance's rate, less any transfers that have priority, since they use the allowance and not the budget. Calls in other classes use the budget and not the allowance.
- Keep it below the link's speed too, by as much as the tellers need.

### 5. Size the calls' burst and queue
**Give both the same room for each call: two packets, plus as many as it offers while the slower link sends 1,500 bytes,** rounded up. Jitter can bring two together, and more pile up behind another class's packet, which is never interrupted. For 200 bytes every 20 ms, each call needs:

| Slower link | Time to send 1,500 bytes | Queue, in packets | Burst, in bytes |
|-|-|-|-|
| 600 kbit/s or more | Up to 20 ms | 3 | 600 |
| 512 kbit/s | 23.4 ms | 4 | 800 |
| 256 kbit/s | 46.9 ms | 5 | 1,000 |

Multiply by the most calls that are in progress at once, on either link, and give each link's allowance that burst. A call that's cut goes on counting, since the packets that it has offered still use the queue and the credit. If the calls differ, size the burst for the largest packet and the shortest interval, and let the queue hold a whole burst of the smallest packets.

Calls that are sized like this have no gap, even if they need the whole allowance. That assumes four things:
- **The playout delay is long enough.** It has to cover the call's jitter, the longer of the links' delays, and the time that the slower link takes to send 1,500 bytes and two of the largest packets for each call that you counted. For one call on 256 kbit/s, with 20 ms of jitter and a delay of 40 ms, that's 120 ms.
- **The calls fit.** Those in progress need no more than the link's speed, or the rate of its allowance.
- **There's no other priority traffic.** The calls are all in one priority class, and no transfer has priority.
- **Neither link has an outage.** There can be a drill, on a standby link that's no quicker than the main one.

The rule is for the worst case, so smaller sizes often work. **If the calls don't fit, a deep queue makes things worse,** since packets wait past their playout delay. Of six calls in a 20 s drill on 400 kbit/s, all survive with a queue of 16, four with 32, and none with 64.

### 6. Size the other classes' quanta and queues
**A quantum is bytes, and not a rate,** so write the shares as small numbers, such as 1,500, 3,000 and 7,500 for 1:2:5. A class whose queue empties loses its share of that round, and never gets it back. Large quanta make that happen even to a backup, and no scenario is refused for it, so keep to both of these limits:
- **Make a quantum at most half of what its queue holds.** That's 750 bytes for each packet of `queue_limit`, or 48,000 for a queue of 64. With that queue on 8 Mbit/s, quanta of 50,000, 100,000 and 250,000 give 1.2, 0.6 and 6.2 Mbit/s, and not 1, 2 and 5.
- **Make all the quanta together at most what the link sends in 200 ms,** at the speed that priority traffic leaves. That's 25,000 bytes for each Mbit/s. In a longer round, a sender can time out while it waits for its turn.

Over a long study, backups then get their shares to within 5%, if each queue holds at least 8 packets, and twice what the link sends in a round trip. A queue of one cripples a transfer even on an idle line: 10 MB on 8 Mbit/s takes 147 s, and 13 s with a queue of two.

### 7. Run it, and read the results
**Run only until the end of your study,** since probes are still simulated after the traffic has ended. No time can be more than 876,600 hours.

**At every step, as for a graph, read `call_totals` and `outcome_report`.** They take no longer as the gaps or the calls grow in number, and there's nothing to free. Keep `call_report` and `switches` for the end, since each builds its whole list every time.

A day with 1,000 calls, 100,000 teller requests and a 50 GB backup is 50 million packets, and takes about 9 s and 75 MB. A run slows with the number of classes, even idle ones: a million packets in the last class take 0.14 s with 2 classes, 0.4 s with 64, and 5 s with 1,000.

## What's proved
The proofs cover every scenario, however it's run, as long as the library's functions return. They take each packet's class, size, number and time of arrival from the simulation's own record, so they rely on those being right. The main claims are in branchline.stet.

### Of the whole simulation
- **The packet counts add up.** A class's packets offered equal those delivered, dropped, queued and in flight, and each count agrees with that record. A watcher that's there from the start is told the whole record, once and in order.
- **Resent bytes count once.** A transfer's progress is the bytes before the first one that hasn't been delivered, and it's finished just when they all have.
- **Priority traffic keeps to each link's allowance while a round robin class waits,** however often traffic moves. In any stretch of time, what goes ahead of such a class on a link is at most that link's burst plus its rate for that time. Without a standby allowance, that's true of both links together.
- **Busy classes share the line in proportion to their quanta.** While two round robin classes both have packets queued, neither gets ahead by as much as one round plus a 1,500-byte packet for each.
- **Traffic returns to the main link just when the latest probes are the required run of successes and no drill is on.** It leaves just when the run of failures is complete or a drill starts. It never returns while the main link is down, except at a drill's end, and only a drill takes it off a main link that has no outages.
- **No packet begins to be sent on the main link during a drill.** A drill changes no move before its start, and one of no length changes no move at all.
- **A call's gaps are exactly the speech that wasn't delivered in time to be played,** up to when it was blocked, cut or hung up, if it was. Neighboring gaps are joined. Its totals are exact, and are the same in `call_totals` and `call_report`.
- **The calls in progress fit the budget of the link in use** after each run, whenever time passes, and whenever a phone speaks.
- **Every call has one outcome, which never changes once it has ended.** After each run, no call's start or end is overdue. A call is completed only at the end of its duration, blocked only at its start, and cut only in between. `outcome_report` counts just those outcomes.
- **A caller hangs up in the first microsecond that the reported gaps use up their patience,** unless the call has ended by then. A call that reaches its end in that microsecond is completed, and one that would be cut in it has hung up.
- **A scenario is refused just when it has one of the six faults that `Problem` lists.** The problem that's reported is a real one, of the call or transfer that it names.

### Of one part, taken alone
- **Applying a budget blocks or cuts no call that would fit beside those kept ahead of it,** by rank, then start, then position.
- **A sender slows down after a loss.** It sends only when there's room in its window, which is how many packets it may have unacknowledged. A timeout shrinks that to one. A lost packet shrinks it to half or less, or to two, unless the sender has slowed down since it sent that packet. Nothing else shrinks it, and only an acknowledgment can make it grow.
- **A sender takes as arrived just what its acknowledgments say,** and its deadline is checked only after those that are due. The far end acknowledges nothing that it lacks, and a second copy of a packet changes nothing there.
- **The next priority packet goes first whenever its link has credit for it.** That's the front packet of the first priority class that has any queued. Credit starts at a whole burst, and builds up at the allowance's full rate. A link with its own credit never pays for the other's packets.
- **Each packet has the line to itself for as long as its link's speed needs,** to within a microsecond, and the line isn't then left idle while a packet waits. The packet is due after the link's delay, and is lost just if an outage touches its journey.
- **The time that's drawn for a phone's packet is never early, and is late by at most the jitter.** In a scenario that's accepted, it's before the next packet's.
- **To choose a packet, the turn goes round the classes at most once,** however small their quanta are.
- **The check of a scenario reports a probe timeout that's too short only if nothing else is wrong.**

## What's only tested
None of these is proved:
- **The advice above** is only tested or measured. The sizing rule is tried on about 2,000 drawn studies, on links of 64 kbit/s to 10 Mbit/s, and the limits on quanta on about 200.
- **The simulation uses each of those parts correctly.** For example, it applies the right link's budget at the right moment, and nothing else blocks or cuts a call.
- **Packets** have the right class, size and number, keep their identity and their place in the queue, are dropped just when it's full, and arrive when they're due. The line is free at time 0, its rounding doesn't add up, and the reported delays are right.
- **Phones** offer each packet at the time that was drawn, and none once the call is blocked, cut or hung up. The draws are even, and depend on just what NOTES.md says.
- **Senders** grow their windows, time out and resend as they should, and their acknowledgments come or are lost when they should. Transfers finish, and their reported times are right.
- **Events within a microsecond** come in the order that NOTES.md gives.
- **The results don't change** with running in steps, or with ranks, budgets and patience that are never used up. Nor do packets and calls change before a drill starts, or with one of no length.
- **Reading the totals and the counts stays quick,** however many gaps or calls there are.
- **C gets the same answers.** The proofs are of the Stet code, and can't see your watcher.

The library also isn't proved never to panic, nor that a run ends. It checks at run time that each number from C is in range, that the clock doesn't go back, and that its own indexes and counts are sound. A check that fails aborts the process, unless you use `branchline_TRY`.

The tests in tests/ have worked examples, and compare generated scenarios with plain models of the queues, the senders and the calls. test/hosts.sh runs the study above, the demo and the programs in hosts/c/tests. To check everything, run `stet prove --thorough` and then `stet test --thorough --scripts`.
