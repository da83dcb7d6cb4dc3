// Chooses the link that traffic takes, from the main link's probes and whether a drill is on.

import /scenario { LinkName, Probing }

pub type Failover {
  pub readonly probing: Probing,
  pub readonly link: LinkName = :main,
  // How many of the latest probes in a row have succeeded, or failed, whichever link was in use.
  successes: Size = 0,
  failures: Size = 0,
  // Whether each probe so far succeeded, oldest first.
  pub readonly history: ProofOnly<List<Bool>> = proof_only([]),
}
  claim @successes == final_run(@history, true) and @failures == final_run(@history, false)

// How many results at the end of the history are `outcome`.
pub spec fn final_run(history: [Bool], outcome: Bool) -> Int {
  claim 0 <= result <= history.size
  claim every index in history.size - result..history.size { history[index] == outcome }
  claim result == history.size or history[history.size - result - 1] != outcome

  last = history.last() else return 0
  if last == outcome { final_run(history[..history.size - 1], outcome) + 1 } else { 0 }
}

pub fn Failover.new(probing: Probing) -> Failover { Failover { probing } }

pub fn Failover.record(edit self, succeeded: Bool) {
  claim @history == old @history + [succeeded] and @probing == old @probing and @link == old @link

  @history = proof_only(@history + [succeeded])
  @successes = if succeeded { @successes + 1 } else { 0 }
  @failures = if succeeded { 0 } else { @failures + 1 }
}

pub fn Failover.choose_link(edit self, is_in_drill: Bool) {
  claim @history == old @history and @probing == old @probing

  // Outside a drill, traffic moves when the required run is complete, and at no other time.
  claim match old @link {
    _ if is_in_drill => @link is :standby
    :standby => (@link is :main) == (final_run(@history, true) >= @probing.successes_to_return)
    :main => (@link is :standby) == (final_run(@history, false) >= @probing.failures_to_leave)
  }

  // It never returns to the main link on a failed probe, and only a drill leaves it on a good one.
  claim if @link != old @link and not is_in_drill { @history.last() == (@link is :main) }

  if is_in_drill or @failures >= @probing.failures_to_leave {
    @link = :standby
  } else if @successes >= @probing.successes_to_return {
    @link = :main
  }
}
