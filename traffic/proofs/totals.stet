// Why a call's totals are those of its gaps.

part of listener

// Whether each of the first `count` runs adds the gap before it to the previous run's losses.
spec fn losses_add_up(heard: [HeardRun], count: Int) -> Bool {
  0 <= count <= heard.size and every index in 0..count {
    before = heard.get(index - 1)?.losses else Losses {}
    gap = heard[index].first - (heard.get(index - 1)?.end else 0)
    heard[index].losses.total == before.total + gap
      and heard[index].losses.longest == max(before.longest, gap)
  }
}

spec fn Losses.sum_up(self, missed: [Run]) -> Bool {
  @total == missed.sum(run => run.end - run.first)
    and every run in missed { run.end - run.first <= @longest }
    and if missed.is_empty() {
      @longest == 0
    } else {
      any run in missed { run.end - run.first == @longest }
    }
}

// The runs from `index` on take at least a packet each.
proof fn runs_take_room(runs: [Run], index: Int) {
  require are_in_order(runs, 0) and 0 <= index < runs.size

  claim runs[index].first + (runs.size - index) <= runs[runs.size - 1].end

  decreases runs.size - index

  if index + 1 < runs.size { runs_take_room(runs, index + 1) }
}
