# Notes

## Open questions
None.

## Rules that must always hold
1. No packet goes missing: each is delivered, dropped, queued or in flight.
2. Bytes that are sent again count only once, and a transfer is finished only when all of it has arrived.
3. While others wait, the priority traffic on a link never exceeds that link's allowance, however often traffic moves. Links that share an allowance keep to it together.
4. Traffic returns to the main link only after the required run of successful probes, even from a drill.
5. Busy classes, which are those with packets queued, share what priority traffic leaves in proportion to their quanta, and the line is never idle while a packet waits.
6. A sender slows down after a loss.
7. A call's gaps are exactly the speech that didn't arrive in time to be played. For a call that's blocked, cut or hung up, that's just the speech that was to be played before then.
8. A scenario with its seed always gives the same results, however it's run.
9. A C program that leaves the jitter, the seed, the standby allowance, the budgets, the ranks, the patience and the drill zeroed gets exactly the results that it got before there were such settings, once it's recompiled. The one exception is a scenario that rule 15 refuses. A budget that's never exceeded and a patience that never runs out change nothing either.
10. Once the budget has been applied in a microsecond, the calls in progress never need more than the budget of the link in use. No call is blocked or cut that would fit beside those kept ahead of it.
11. Every call has just one outcome, which never changes once it has ended.
12. A caller hangs up just when the reported gaps say so.
13. No packet begins to be sent on the main link during a drill.
14. A drill changes nothing before its start.
15. A scenario in which no probe could ever succeed is refused: one whose probe timeout is shorter than the main link's round trip, which is twice its delay. So only a drill takes traffic off a main link that has no outages.
16. Calls that are sized as README.md says have no gap on a healthy link.
17. A call's totals always equal its full report's, and reading them changes nothing. The time to read them doesn't grow with the gaps so far, nor the time to read the counts of outcomes with the number of calls.

## Other rules
- "Others wait" means that a class without priority has a packet queued when the next packet is chosen. At other times, priority traffic can use the whole line, and that doesn't count toward its allowance.
- So the allowance isn't a hard cap. Another class can wait for one priority packet beyond it, which had already begun, each time that its queue has been empty.
- Priority traffic over its allowance waits in its queue. All priority classes share the allowance.
- With a standby allowance, each link has its own credit, and `priority_allowance` is the main link's alone. Credit starts at that link's whole burst, and builds up at that link's rate, to its burst, whether or not the link is in use.
- A packet needs, and spends, the credit of the link that it's sent on. A move neither refills credit nor carries it over.
- Without a standby allowance, both links share one allowance and one credit.
- A scenario is refused if a priority packet is larger than either burst, even if traffic would never move.
- Every packet passes through its queue, even on an idle line. So of those that come in one microsecond, at most `queue_limit` are kept.
- Only the crowded direction is queued. Acknowledgments and probes take the link's delay and are lost in its outages, but use no capacity and aren't counted as packets.
- A packet that has begun to be sent is never interrupted, by priority traffic or by a move between the links.
- Both links use the same queues. Queued packets go by the new link after a move, and those in flight finish on the old one.
- A probe timeout that's too short is the problem only if the scenario has no other. One that equals the round trip is accepted, and the standby link's delay doesn't count.
- The router learns of an outage only from its probes, and keeps sending into it until then. It never probes the standby link, and moves there even if that's down too.
- A scenario may have one drill, which runs from its start up to, but not including, its end. One of no length does nothing.
- At a drill's start, traffic moves to the standby link, even if that's down. Traffic that was there just before stays, and no move is listed, even if a run of successful probes is completed in that microsecond.
- The main link is probed as usual in a drill. Traffic moves back at its end if the latest probes are the required run of successes, and otherwise as soon as they are. Probes count whether they ended before the drill, during it or in the microsecond of its end.
- A drill's moves are like any others: they're listed, they lose no packet, and the new link's allowance and budget apply. Traffic can return into an outage that no probe has found yet.
- A packet is lost if its link is down at any moment from the start of its sending to its arrival. Only outages and full queues lose packets.
- Within one microsecond, packets arrive and probes end first, and then a drill starts or ends. Then calls complete, then callers hang up, and then the budget is applied. Only then do phones and senders act, then senders time out, and then the next packet is chosen. On a link so quick that a packet takes less than a microsecond, that order repeats.
- A new simulation has done nothing yet, not even what's due at time 0.
- A transfer never gives up, and has no handshake and no receiver's window. It starts with a window of ten packets, and every packet is acknowledged, by the link that it came on.
- A sender takes a packet as lost as soon as a later one is acknowledged. So a move to a quicker link can make it slow down and resend packets that were only late.
- A sender's timeout starts at 1 s, then stays at least 200 ms above its usual round trip, and doubles up to a minute while nothing is acknowledged. An acknowledgment that comes in the very microsecond of the deadline is in time.
- A phone offers each packet late by a whole number of microseconds, drawn evenly from 0 to its call's jitter, both included. Lateness doesn't add up from packet to packet.
- The draw depends only on the seed, the call's position, the packet's number and the jitter. Calls and seeds don't share a pattern.
- A jitter that isn't less than its call's packet interval is refused, and the problem names that call. One that's longer than the playout delay is accepted.
- A packet is played at its call's start, plus its number of intervals, plus the playout delay, however late it was offered. A class's delays count from when the packet is offered.
- A call's playout delay is fixed, and includes its jitter and the link's delay. Every missed packet is a gap, even one that a real phone might conceal.
- A call has survived if it's completed, which it is on reaching the end of its duration, whatever is heard afterward. One of no length is completed at its start, and needs no room.
- A call is in progress from its start up to, but not including, the end of its duration, rounded up to whole packets. In any class, it needs its packet's bits per interval, rounded up to a whole bit/s.
- A link without a call budget admits every call, and one with a budget of 0 admits none. A budget changes no allowance or queue, and transfers don't count toward it. Rank changes nothing in the queues.
- Whenever calls start or traffic moves, either way, the calls that are in progress or starting are taken in order: higher rank, then earlier start, then lower position. Each is kept if it fits, beside those kept so far, in the budget of the link in use. One that doesn't is blocked if it's starting, and otherwise cut. Neither comes back.
- So a call that starts can cut one of lower rank, and a small call can be kept behind a large one that isn't. If traffic leaves a link and returns within one microsecond, the other link's budget isn't applied.
- A caller with a patience hangs up at the first moment when gaps cover that much silence in the window that ends then. Part of a gap counts, to the microsecond. The window may reach back before the first packet is played, and that time isn't silence.
- A patience whose silence is longer than its window is refused, and the problem names that call.
- A call that's blocked, cut or hung up offers no packet from that microsecond on, and its room is free at once. Packets that it has already offered go on as usual.
- Its report covers just the packets that were to be played before that microsecond. Gaps are whole packets, so the last can run past the call's end by less than a packet interval.
