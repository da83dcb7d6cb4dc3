// A call's totals, which can be read without going through its gaps.

part of listener

// A `CallReport` without its list of gaps. It owns no memory.
pub data CallTotals {
  packets_due: Int,
  packets_missed: Int = 0,
  silence: Duration = 0s,
  longest_gap: Duration = 0s,
  outcome: Outcome,
}

pub spec fn CallReport.totals(self) -> CallTotals {
  CallTotals {
    packets_due: @packets_due,
    packets_missed: @packets_missed,
    silence: @silence,
    longest_gap: @longest_gap,
    outcome: @outcome,
  }
}

// Of the packets before some point, how many weren't heard, and the most of those in a row.
data Losses { total: Int = 0, longest: Int = 0 }

pub fn Listener.totals(self, now: Time, outcome: Outcome) -> CallTotals {
  packets_due = @packets_due(now, outcome)
  losses = @losses_until(packets_due)
  CallTotals {
    packets_due,
    packets_missed: losses.total,
    silence: @call.packet_interval * losses.total,
    longest_gap: @call.packet_interval * losses.longest,
    outcome,
  }
}

fn Listener.losses_until(self, number: Size) -> Losses {
  losses_before(number, @heard[..@runs_before(number)], @losses)
}

// It's given the runs that begin before that packet, and what was lost before each.
fn losses_before(number: Size, runs: [Run], losses: [Losses]) -> Losses {
  last = runs.last() else return Losses { total: number, longest: number }
  (before, gap) = (losses[runs.size - 1], max(number - last.end, 0))
  Losses { total: before.total + gap, longest: max(before.longest, gap) }
}

// How many runs begin before that packet. No run is empty, so there can't be more of the others
// than there are packets from that one on, and only so many have to be searched.
fn Listener.runs_before(self, number: Size) -> Size {
  claim result <= @heard.size
    and every index, run in @heard { (index < result) == (run.first < number) }

  last = @heard.last() else return 0
  skipped = (@heard.size - (last.end - number)).clamp(0, @heard.size)
  if skipped > 0 {
    proof runs_take_room(@heard, skipped - 1)
  }

  skipped + @heard[skipped..].partition_point(run => run.first < number)
}
