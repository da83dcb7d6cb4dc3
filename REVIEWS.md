# Reviews

## 2027-01-08, of 6f5a475
**No bug was found in the library.**

### What was tried
All of it went through the released C library.
- 200,000 small scenarios, full of ties between drills, probes, outages, budgets, patience and transfers, were run in random steps beside a separate model in C++. Every packet event, move, outcome, gap, transfer report and delay agreed. The model was written after reading the code, and takes its jitter draws from the library.
- So did 82,806 with numbers at the ends of their ranges. Another 17,194 had too many events to compare. One of those, a century with 47 million timeouts, took 7.7 GB, but no real study is like it.
- The drill ticket's seven cases, README.md's example and budget table, the demo with odd arguments, and both of the timed days (9.5 s and 3.8 s).
- Numbers out of range, no classes, a scenario freed before its run, four threads with a simulation each, and 500 scenarios under valgrind.
- 300,000 calls, 2 million outages in reverse order, and 20 GB on 10 Gbit/s. Each took under 4 s.

### For the owner to decide
Each of these follows the written rules, but could hurt a user. Unless it says otherwise, the scenario is the drill ticket's: links of 8 and 1 Mbit/s, a probe each second, 3 to return, and one call of a minute. Items 1 to 3 have its drill, from 10 s to 30 s.

1. **Should README.md advise a larger burst?** It says at least a packet for each call that fits, which is too little on a slow link or with few calls. Take its example program with the drill, a standby budget and allowance of 80,000 bit/s, and a burst of 200 bytes. The only call hangs up at 13.31 s, and with a burst of 3,000 it has no gap. Two calls that are sized by that advice on 512 kbit/s both hang up too. *Mended: README.md has a new rule.*
2. **Should a drill's end force traffic back?** The ticket says so, SPEC.md doesn't allow it, and NOTES.md asks. After 1 ms of outage at 29 s, traffic returns at 32.02 s. With no outage at all, a probe every 10 s and 10 to return, it returns at 90.02 s, and a standby budget for one call blocks a second at 40 s. Forcing it has a cost too: with the main link down from 20 s to 40 s, waiting is what keeps the call free of gaps. *Settled: it waits for the run, as it did.*
3. **A drill can end into an outage that no probe has found.** With the main link down from 29.5 s for 10 s, traffic returns at 30 s, and the call has a gap of 1.5 s.
4. **One priority class can starve another, and the allowance doesn't limit that.** With 30 MB in the first priority class and the call in the second, the transfer takes the whole 8 Mbit/s on an allowance of 2, and the call is silent for 30.8 s.
5. **A call can count as survived with nothing heard.** Without a patience, one that spends its whole minute on a dead link is completed. With 3 s in 10 s, one whose link dies at 56.9 s is completed with a gap of 3.1 s, since part of that is played after its end.
6. **Without jitter, a call can be silent on an idle line.** Of five calls that start together on 1 Gbit/s, with a queue of 4, the fifth hears nothing.
7. **Senders' timeouts can dominate transfer times.** Of 1,000 requests of 20,000 bytes on 20 Mbit/s, the slowest takes 663 s if they start together, and 15 s if they start 1 ms apart. With both links down for the first 64 s, 2,000 bytes take 123 s.
8. **A probe timeout that's left zeroed is accepted.** Every probe then fails, so traffic leaves a healthy main link at 1 s, for good. *Mended: it's refused.*
9. **A run slows with the number of classes, even idle ones.** A million packets in the last class take 0.14 s with 2 classes, 0.4 s with 64, and 5 s with 1,000.

## 2027-01-08, of fb466e2
**No bug was found in the library.**

### What was tried
The last review's model was written from the code, and took its jitter from the library. So this one used checks that don't share the code's design, all through the released C library.
- **Known answers.** Mean waits were within 1% of an M/D/1 queue's at three loads, and blocked calls within 1% of Erlang B. A backup's use of the line was within a percentage point of Reno's formula with queues of 2 to 400. Backups with quanta of 1:2:5 got those shares, for a smallest quantum of 1 to 15,000. README.md's jitter table is exact.
- **The jitter draws.** 1.4 million, from 40 calls and 7 seeds, were even and reached both ends. No two calls or seeds were correlated, even when shifted by up to three packets.
- **Changing one thing,** in 15,000 scenarios. No packet event, outcome or total changed when everything began ten minutes later, outages were split and shuffled, an idle class was added, or ranks were rescaled. A new call, transfer, outage or drill changed nothing before its start. Without a patience, a longer playout delay never missed more. Every transfer finished, and none faster than its links allow.
- **From C.** 437 limits on a heap each gave the right answer or stopped cleanly. These were fine too, under valgrind: a simulation moved by `memcpy` to another thread, four readers at once, reports kept while it ran on, a watcher that runs a second simulation, and junk in unused optional fields.
- **Speed.** A queue of a million on 10 Gbit/s, an unlimited queue through 19 outages, 200,000 moves, 20,000 senders on 1 Mbit/s, 10,000 outranking calls blocked beside 5,000, and a year of probes every 50 ms. Each took under 8 s.

### For the owner to decide
These follow the written rules too, and the scenario is the drill ticket's without its drill, unless it says otherwise. "Six calls" have their starts spread evenly over 20 ms, and a jitter of 19,999 µs.

10. **Reading reports at every step, as for a graph, can take minutes.** Six calls of 8 hours on 400 kbit/s run in 1.2 s, but take 237 s if each call's report is read every simulated second. Calls of an hour take 3 s. This isn't counted as a bug, since each report has to list every gap so far, up to 210,000 here, and one report at the end has all their times. But there's no cheap way to read just a call's totals or outcome, and README.md doesn't warn of it. Likewise, reading `outcome_report` every second takes a day of 100,000 calls from 4 s to 23 s. *Mended: there's `call_totals`, and the counts are kept up to date.*
11. **Should README.md warn against a deep queue for calls?** It gives only a least size. Take six calls with a patience of 3 s in 10 s, and the drill, on a standby link of 400 kbit/s. All six survive with a queue of 16, four with 32, and none with 64, since packets then wait past their playout delay.
12. **Large quanta can reverse the shares.** Three classes, each with a queue of 64 and an endless backup, get 1, 2 and 5 Mbit/s with quanta of 15,000, 30,000 and 75,000. With 50,000, 100,000 and 250,000 they get 1.2, 0.6 and 6.2. The proof of fair shares holds only while a queue isn't empty, and a queue of 64 holds less than those larger quanta. Someone who writes quanta as rates in bit/s would get no warning. *Mended: README.md has limits.*
13. **Without jitter, a transfer can be shut out for as long as the calls last.** Six calls of an hour with no jitter share a round robin class, with a queue of 16, on 400 kbit/s. A request of 2,000 bytes in that class at 10 s has delivered nothing after the hour, since its 64 timeouts are all in step with the calls. With the jitter it takes 7 s. README.md warns of this only for calls. *Mended: README.md warns of it.*
14. **A main link that's down 90% of the time may never be left.** With 1.8 s of outage every 2 s, from 0.1 s, no two probes in a row fail. Traffic never moves, and the call misses 2,700 of its 3,000 packets.
15. **A queue of one cripples a transfer on an idle line.** 10 MB takes 147 s, and 13 s with a queue of two.
