# Notes

## Rules that must always hold

### Scenarios and runs
- A scenario with its seed always gives the same results, however it's run.
- A scenario in which no probe could ever succeed is refused: one whose probe timeout is shorter than the main link's round trip.

### The line
- No packet goes missing: each is delivered, dropped, queued or in flight.
- While others wait, the priority traffic on a link never exceeds that link's allowance, however often traffic moves. Links that share an allowance keep to it together.
- Classes with packets queued share what priority traffic leaves in proportion to their quanta, and the line is never idle while a packet waits.

### Probes and drills
- Traffic returns to the main link only after the required run of successful probes, even from a drill. Only a drill takes it off a main link that has no outages.
- A drill changes nothing before its start, and no packet begins to be sent on the main link during it.

### Transfers
- Bytes that are sent again count only once, and a transfer is finished only when all of it has arrived.
- A sender slows down after a loss.

### Calls
- A call's gaps are exactly the speech that didn't arrive in time to be played. For a call that's blocked, cut or hung up, that's just the speech that was to be played before then.
- Every call has just one outcome, which never changes once it has ended. A caller hangs up just when the reported gaps say so.
- Once the budget has been applied in a microsecond, the calls in progress never need more than the budget of the link in use. No call is blocked or cut that would fit beside those kept ahead of it.
- A budget that's never exceeded and a patience that never runs out change nothing.
- Calls that are sized as README.md says have no gap on a healthy link.
- A call's totals always equal its full report's, and reading them changes nothing. The time to read them doesn't grow with the gaps so far, nor the time to read the counts of outcomes with the number of calls.

## Other rules

### Scenarios and runs
- A jitter, standby allowance, budget, patience or drill that C leaves zeroed means that there's none. A zeroed rank is the lowest, and a zeroed seed is a seed like any other.
- A scenario is refused if a flow's class doesn't exist, if a priority packet is larger than either burst (even if traffic would never move), if a call's jitter isn't less than its packet interval, or if a patience's silence is longer than its window.
- If there are several problems, the first in this order is reported: a probe timeout that's too long, each call's in the order above, each transfer's, and a probe timeout that's too short.
- A new simulation has done nothing yet, not even what's due at time 0.
- Within one microsecond, packets arrive and probes end first, and then a drill starts or ends. Then calls complete, then callers hang up, and then the budget is applied. Only then do phones and senders act, then senders time out, and then the next packet is chosen. On a link so quick that a packet takes less than a microsecond, that order repeats.

### The line
- Every packet passes through its queue, even on an idle line. So of those that come in one microsecond, at most `queue_limit` are kept.
- Both links use the same queues. After a move, queued packets go by the new link, and those that have begun to be sent finish on the old one.
- A packet is lost if its link is down at any moment from the start of its sending to its arrival. Only outages and full queues lose packets.
- Acknowledgments and probes take the link's delay and are lost in its outages, but use no capacity and aren't counted as packets.
- A class's delays count from when a packet is offered, so they leave out the jitter.

### Allowances
- "Others wait" means that a class without priority has a packet queued when the next packet is chosen. Priority traffic that lacks credit then waits in its queue. At other times it can use the whole line, and spends no credit. So each time that another class's queue has been empty, it can wait for one priority packet beyond the allowance.
- A packet needs, and spends, the credit of the link that it's sent on. A link's own credit builds up whether or not it's in use, and a move neither refills credit nor carries it over.

### Probes and drills
- The router learns of an outage only from its probes, and keeps sending into it until then. It never probes the standby link, and moves there even if that's down too.
- A drill runs from its start up to, but not including, its end, so one of no length does nothing. Its moves are listed like any others. Traffic that was on the standby link just before it stays there, with no move listed, even if a run of successful probes is completed in that microsecond.
- The main link is probed as usual in a drill. Probes count toward the return whether they ended before the drill, during it or in the microsecond of its end.

### Transfers
- A transfer never gives up, and has no receiver's window. It starts with a window of ten packets, and every packet is acknowledged, by the link that it came on.
- A sender takes a packet as lost as soon as a later one is acknowledged. So a move to a quicker link can make it slow down and resend packets that were only late.
- A sender's timeout starts at 1 s, then stays at least 200 ms above its usual round trip, and doubles up to a minute while nothing is acknowledged. An acknowledgment that comes in the very microsecond of the deadline is in time.

### Speech
- A phone offers each packet late by a whole number of microseconds, drawn evenly from 0 to its call's jitter, both included. Lateness doesn't add up. The draw depends only on the seed, the call's position, the packet's number and the jitter, and calls and seeds don't share a pattern.
- A packet is played at its call's start, plus its number of intervals, plus the playout delay. That delay is fixed, and includes the jitter and the link's delay, though a jitter that's longer than it is accepted. Every missed packet is a gap, even one that a real phone might conceal.

### Budgets and how calls end
- A call is in progress from its start up to, but not including, the end of its duration, rounded up to whole packets. It's then completed, whatever is heard afterward. One of no length is completed at its start, and needs no room.
- A call's need is rounded up to a whole bit/s. A link without a budget admits every call, and one with a budget of 0 admits none. Neither budgets nor ranks change an allowance or a queue.
- The budget is applied whenever calls start or traffic moves, either way, to the calls that are in progress or starting. So a call that starts can cut one of lower rank, and a small call can be kept behind a large one that isn't. If traffic leaves a link and returns within one microsecond, the other link's budget isn't applied.
- Part of a gap counts toward a patience, to the microsecond. Its window may reach back before the first packet is played, and that time isn't silence.
- A call that's blocked, cut or hung up offers no packet from that microsecond on, and its room is free at once. Packets that it has already offered go on as usual. Gaps are whole packets, so its last can run past that microsecond by less than a packet interval.
