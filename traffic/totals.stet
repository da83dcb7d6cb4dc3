// A call's totals, which can be read without going through its gaps.

part of listener

// A `CallReport` without its list of gaps. It owns no memory.
pub data CallTotals {
  packets_due: Int,
  packets_missed: Int = 0,
  silence: Duration = 0s,
  longest_gap: Duration = 0s,
  outcome: Outcome,
}

pub spec fn CallReport.totals(self) -> CallTotals {
  CallTotals {
    packets_due: @packets_due,
    packets_missed: @packets_missed,
    silence: @silence,
    longest_gap: @longest_gap,
    outcome: @outcome,
  }
}

// Of the packets before some point, how many weren't heard, and the most of those in a row.
data Losses { total: Int = 0, longest: Int = 0 }

fn Losses.with_gap(self, packets: Int) -> Losses {
  Losses { total: @total + packets, longest: max(@longest, packets) }
}

pub fn Listener.totals(self, now: Time, outcome: Outcome) -> CallTotals {
  packets_due = @packets_due(now, outcome)
  losses = @losses_before(packets_due)
  CallTotals {
    packets_due,
    packets_missed: losses.total,
    silence: @call.packet_interval * losses.total,
    longest_gap: @call.packet_interval * losses.longest,
    outcome,
  }
}

// The losses among all the packets before that one.
fn Listener.losses_before(self, number: Size) -> Losses {
  last = @heard[..@runs_before(number)].last() else return Losses {}.with_gap(number)
  last.losses.with_gap(max(number - last.end, 0))
}

// How many runs begin before that packet.
fn Listener.runs_before(self, number: Size) -> Size {
  claim result <= @heard.size
    and every index, run in @heard { (index < result) == (run.first < number) }

  // Reading the totals must not get slower as the gaps so far grow in number, and a search of all
  // the runs would. So this skips the runs that have to begin before the packet. Each run holds at
  // least one packet, which limits how many can begin at this one or after it.
  last = @heard.last() else return 0
  most_later_runs = last.end - number
  skipped = (@heard.size - most_later_runs).clamp(0, @heard.size)
  if skipped > 0 {
    proof runs_take_room(runs_of(@heard), skipped - 1)
  }

  skipped + @heard[skipped..].partition_point(run => run.first < number)
}
