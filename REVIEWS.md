# Reviews

## 2027-01-08, of 6f5a475
**No bug was found in the library.**

### What was tried
All of it went through the released C library.
- 200,000 small scenarios, full of ties between drills, probes, outages, budgets, patience and transfers, were run in random steps beside a separate model in C++. Every packet event, move, outcome, gap, transfer report and delay agreed. The model was written after reading the code, and takes its jitter draws from the library.
- So did 82,806 with numbers at the ends of their ranges. Another 17,194 had too many events to compare. One of those, a century with 47 million timeouts, took 7.7 GB, but no real study is like it.
- The drill ticket's seven cases, README.md's example and budget table, the demo with odd arguments, and both of the timed days (9.5 s and 3.8 s).
- Numbers out of range, no classes, a scenario freed before its run, four threads with a simulation each, and 500 scenarios under valgrind.
- 300,000 calls, 2 million outages in reverse order, and 20 GB on 10 Gbit/s. Each took under 4 s.

### For the owner to decide
Each of these follows the written rules, but could hurt a user. Unless it says otherwise, the scenario is the drill ticket's: links of 8 and 1 Mbit/s, a probe each second, 3 to return, and one call of a minute. Items 1 to 3 have its drill, from 10 s to 30 s.

1. **Should README.md advise a larger burst?** It says at least a packet for each call that fits, which is too little on a slow link or with few calls. Take its example program with the drill, a standby budget and allowance of 80,000 bit/s, and a burst of 200 bytes. The only call hangs up at 13.31 s, and with a burst of 3,000 it has no gap. Two calls that are sized by that advice on 512 kbit/s both hang up too.
2. **Should a drill's end force traffic back?** The ticket says so, SPEC.md doesn't allow it, and NOTES.md asks. After 1 ms of outage at 29 s, traffic returns at 32.02 s. With no outage at all, a probe every 10 s and 10 to return, it returns at 90.02 s, and a standby budget for one call blocks a second at 40 s. Forcing it has a cost too: with the main link down from 20 s to 40 s, waiting is what keeps the call free of gaps.
3. **A drill can end into an outage that no probe has found.** With the main link down from 29.5 s for 10 s, traffic returns at 30 s, and the call has a gap of 1.5 s.
4. **One priority class can starve another, and the allowance doesn't limit that.** With 30 MB in the first priority class and the call in the second, the transfer takes the whole 8 Mbit/s on an allowance of 2, and the call is silent for 30.8 s.
5. **A call can count as survived with nothing heard.** Without a patience, one that spends its whole minute on a dead link is completed. With 3 s in 10 s, one whose link dies at 56.9 s is completed with a gap of 3.1 s, since part of that is played after its end.
6. **Without jitter, a call can be silent on an idle line.** Of five calls that start together on 1 Gbit/s, with a queue of 4, the fifth hears nothing.
7. **Senders' timeouts can dominate transfer times.** Of 1,000 requests of 20,000 bytes on 20 Mbit/s, the slowest takes 663 s if they start together, and 15 s if they start 1 ms apart. With both links down for the first 64 s, 2,000 bytes take 123 s.
8. **A probe timeout that's left zeroed is accepted.** Every probe then fails, so traffic leaves a healthy main link at 1 s, for good.
9. **A run slows with the number of classes, even idle ones.** A million packets in the last class take 0.14 s with 2 classes, 0.4 s with 64, and 5 s with 1,000.
