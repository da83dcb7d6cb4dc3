# Notes

## Open questions
- **Is one direction enough?** Only the crowded direction is queued. Acknowledgments and probes take the link's delay and are lost in its outages, but use no capacity and aren't counted as packets. To study the other direction, run a second scenario.
- **Should priority traffic over its allowance wait, or be dropped?** Here it waits in its queue. Some routers drop it at once, which gives many short gaps where this gives late packets. A short queue limit comes close to that.
- **Is the allowance for each priority class, or for all of them?** For all of them together.
- **When has a call not survived?** The library reports the gaps, and leaves the verdict to the C tool. Nobody hangs up, and no transfer gives up.

## Rules that must always hold
1. No packet goes missing: each is delivered, dropped, queued or in flight.
2. Bytes that are sent again count only once, and a transfer is finished only when all of it has arrived.
3. Priority traffic never exceeds its allowance while others wait.
4. Traffic returns to the main link only after the required run of successful probes.
5. Busy classes share what priority traffic leaves in proportion to their quanta, and the line is never idle while a packet waits.
6. A sender slows down after a loss.
7. A call's gaps are exactly the speech that didn't arrive in time to be played.
