// Why a call's totals are those of its gaps.

part of listener

// Whether each of the first `count` entries adds the gap before its run to the entry before it.
spec fn are_up_to_date(losses: [Losses], runs: [Run], count: Int) -> Bool {
  0 <= count <= min(losses.size, runs.size) and every index in 0..count {
    before = losses.get(index - 1) else Losses {}
    gap = runs[index].first - (runs.get(index - 1)?.end else 0)
    losses[index].total == before.total + gap and losses[index].longest == max(before.longest, gap)
  }
}

spec fn Losses.sum_up(self, missed: [Run]) -> Bool {
  @total == missed.sum(run => run.end - run.first)
    and every run in missed { run.end - run.first <= @longest }
    and if missed.is_empty() {
      @longest == 0
    } else {
      any run in missed { run.end - run.first == @longest }
    }
}

// The runs from `index` on take at least a packet each.
proof fn runs_take_room(runs: [Run], index: Int) {
  require are_in_order(runs, 0) and 0 <= index < runs.size

  claim runs[index].first + (runs.size - index) <= runs[runs.size - 1].end

  decreases runs.size - index

  if index + 1 < runs.size { runs_take_room(runs, index + 1) }
}
