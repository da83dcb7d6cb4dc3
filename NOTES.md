# Notes

## Open questions
- **Should phones have some jitter?** Here they keep perfect time, so a full queue can drop the same call's packet every time. With six calls on a line that has room for five, one is silent and five are clear, where real calls would be likely to share the loss. So once a class has queue drops, a call without gaps doesn't show that it's safe. Jitter from a seed would spread the loss, and still be repeatable.
- **Is the allowance a hard cap?** Here priority traffic can use a line that nobody else wants, free of charge, and a packet that has begun is finished. So another class can wait for one priority packet beyond the allowance each time that its queue has been empty. With an allowance of 0 bit/s, a flood held up a thin stream for 27 s in a minute, though never for long at once. A hard cap would count those packets too, but leave the line idle while speech waits.
- **Should each link have its own allowance?** Here they share one. If it's as fast as the standby link, priority traffic can starve the rest there: beside 13 calls on 1 Mbit/s, a teller's 2,000 bytes waited until the calls ended. Routers often give it as a share of each link's speed.
- **Should a packet skip its queue when the line is idle?** Here every packet passes through its queue, so of a burst in one microsecond, only `queue_limit` packets are kept. A router would usually keep one more. Of 20 calls that start together with a limit of 16, four are silent on an idle line.
- **How close to TCP should a transfer be?** It has no handshake, and one later acknowledgment is enough to find a loss, where Reno needs three. So a teller's request is about a round trip quicker than on a new TCP connection, and can recover from a loss sooner.
- **Is one direction enough?** Only the crowded direction is queued. Acknowledgments and probes take the link's delay and are lost in its outages, but use no capacity and aren't counted as packets. To study the other direction, run a second scenario.
- **Should priority traffic over its allowance wait, or be dropped?** Here it waits in its queue. Some routers drop it at once, which gives many short gaps where this gives late packets. A short queue limit comes close to that.
- **Is the allowance for each priority class, or for all of them?** For all of them together.
- **When has a call not survived?** The library reports the gaps, and leaves the verdict to the C tool. Nobody hangs up, and no transfer gives up.

## Rules that must always hold
1. No packet goes missing: each is delivered, dropped, queued or in flight.
2. Bytes that are sent again count only once, and a transfer is finished only when all of it has arrived.
3. Priority traffic never exceeds its allowance while others wait.
4. Traffic returns to the main link only after the required run of successful probes.
5. Busy classes share what priority traffic leaves in proportion to their quanta, and the line is never idle while a packet waits.
6. A sender slows down after a loss.
7. A call's gaps are exactly the speech that didn't arrive in time to be played.

## Other rules
- "Others wait" means that a class without priority has a packet queued when the next packet is chosen. At other times, priority traffic can use the whole line, and that doesn't count toward its allowance.
- A packet that has begun to be sent is never interrupted, by priority traffic or by a move between the links.
- Both links use the same queues and the same allowance. Queued packets go by the new link after a move, and those in flight finish on the old one.
- The router learns of an outage only from its probes, and keeps sending into it until then. It never probes the standby link, and moves there even if that's down too.
- A packet is lost if its link is down at any moment from the start of its sending to its arrival. Only outages and full queues lose packets.
- Within one microsecond, packets arrive first, then probes, phones and senders act, then senders time out, and then the next packet is chosen. On a link so quick that a packet takes less than a microsecond, that order repeats.
- A new simulation has done nothing yet, not even what's due at time 0.
- A transfer has no handshake and no receiver's window. It starts with a window of ten packets, and every packet is acknowledged, by the link that it came on.
- A sender takes a packet as lost as soon as a later one is acknowledged. So a move to a quicker link can make it slow down and resend packets that were only late.
- A sender's timeout starts at 1 s, then stays at least 200 ms above its usual round trip, and doubles up to a minute while nothing is acknowledged. An acknowledgment that comes in the very microsecond of the deadline is in time.
- A call's playout delay is fixed, and includes the link's delay. Every missed packet is a gap, even one that a real phone might conceal.
