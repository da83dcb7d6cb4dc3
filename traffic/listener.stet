// The far end of a call, which hears a gap wherever a packet isn't there in time to be played.

part patience, totals, proofs/patience, proofs/totals

import ./outcome { Outcome }
import /scenario { Call, Time, max_time }

// A stretch of silence. Its start is when the first missing packet should have been played.
pub data Gap { start: Duration, duration: Duration }

// It covers the packets whose time to be played has come, so the last gap may still grow. If the
// call was stopped short, it covers just those that were to be played before then.
pub data CallReport {
  packets_due: Int,
  packets_missed: Int = 0,
  // The sum of the gaps.
  silence: Duration = 0s,
  longest_gap: Duration = 0s,
  gaps: List<Gap> = [],
  outcome: Outcome,
}

// The packets from `first` up to, but not including, `end`.
data Run { first: Size, end: Size }

// A run of packets that came in time. It keeps the losses among all the packets before it, so that
// the totals don't have to go through the earlier runs.
data HeardRun { first: Size, end: Size, losses: Losses }

pub type Listener {
  pub readonly call: Call,
  // The packets that came in time, in order. Runs keep a long call from needing much memory.
  heard: List<HeardRun> = [],
  // How much of the patience's window was silent, when that was last worked out.
  recent_silence: Duration = 0s,
  pub readonly weighed_at: Time = 0s,
}
  claim are_in_order(runs_of(@heard), 0)
  claim losses_add_up(@heard, @heard.size)
  claim if @call.patience is some(patience) {
    @recent_silence.micros()
      == @silence_in(@weighed_at.micros() - patience.window.micros(), @weighed_at.micros())
  }

spec fn runs_of(heard: [HeardRun]) -> [Run] {
  heard.map(run => Run { first: run.first, end: run.end })
}

// Whether no run is empty, and each begins at least `space` after those before it end.
spec fn are_in_order(runs: [Run], space: Int) -> Bool {
  every index, run in runs {
    run.first < run.end and every earlier in 0..index { runs[earlier].end + space <= run.first }
  }
}

spec fn covers(runs: [Run], number: Int) -> Bool {
  any run in runs { run.first <= number < run.end }
}

pub spec fn Listener.has_heard(self, number: Int) -> Bool {
  any run in @heard { run.first <= number < run.end }
}

pub fn Listener.new(call: Call) -> Listener {
  claim result.call == call and every number: Size { not result.has_heard(number) }
  claim result.weighed_at == 0s and result.is_patient_before(call.start + 1us)

  Listener { call }
}

// Packets can come in any order, as they do when traffic moves to a quicker link.
pub fn Listener.receive(edit self, number: Size, now: Time) {
  proved require @weighed_at <= now

  claim @call == old @call and @weighed_at == old @weighed_at
  claim every other: Size {
    @has_heard(other)
      == ((old self).has_heard(other) or (other == number and now <= @call.played_at(number)))
  }

  // A packet can't make a caller hang up, or change whether one already should have.
  claim every moment: Int {
    if @is_fed_up_at(moment) { (old self).is_fed_up_at(moment) }
  }

  claim every moment: Int {
    if moment <= now.micros() and (old self).is_fed_up_at(moment) { @is_fed_up_at(moment) }
  }

  if now > @call.played_at(number) { return }

  var next = @runs_before(number + 1)
  if next > 0 and number < @heard[next - 1].end { return }
  if next > 0 and @heard[next - 1].end == number {
    @heard[next - 1].end += 1
  } else {
    @heard.insert(next, HeardRun { first: number, end: number + 1, losses: @losses_before(number) })
    next += 1
  }

  // Any later runs overtook this packet, and have counted it as lost until now.
  for index in next..@heard.size {
    invariant losses_add_up(@heard, index)

    previous = @heard[index - 1]
    @heard[index].losses = previous.losses.with_gap(@heard[index].first - previous.end)
  }
}

pub fn Listener.report(self, now: Time, outcome: Outcome) -> CallReport {
  claim @is_described_by(result, now) and result.outcome == outcome
  claim result.totals() == @totals(now, outcome)

  packets_due = @packets_due(now, outcome)
  var report = CallReport { packets_due, outcome }
  missed = @missed(packets_due)
  for index, run in missed {
    invariant report.packets_due == packets_due and report.gaps.size == index
    invariant every earlier, gap in report.gaps { is_gap_of(gap, missed[earlier], @call) }
    invariant report.packets_missed == missed[..index].sum(each => each.end - each.first)
    invariant report.totals_its_gaps(@call)

    duration = @call.packet_interval * (run.end - run.first)
    report.packets_missed += run.end - run.first
    report.silence += duration
    report.longest_gap = max(report.longest_gap, duration)
    report.gaps.push(Gap { start: @call.played_at(run.first), duration })
  }

  report
}

// Whether this is the one right report at `now`.
pub spec fn Listener.is_described_by(self, report: CallReport, now: Time) -> Bool {
  @are_due(report.packets_due, now, report.outcome)
    and report.packets_missed == @count_missed(report.packets_due)
    and every moment: Int {
      report.is_silent_at(moment) == @is_silent_at(moment, report.packets_due)
    }
    and report.has_separate_gaps()
    and report.totals_its_gaps(@call)
}

// Whether the packets whose time to be played has come, before any stop, are just the first `due`.
spec fn Listener.are_due(self, due: Int, now: Time, outcome: Outcome) -> Bool {
  0 <= due <= @call.packet_count() and every number in 0..@call.packet_count() {
    played_at = @call.played_at(number)
    is_too_late = outcome is :blocked(at) | :cut(at) | :hung_up(at) and at <= played_at
    (number < due) == (played_at <= now and not is_too_late)
  }
}

spec fn Listener.count_missed(self, due: Int) -> Int {
  range_list(0, due).count(number => not @has_heard(number))
}

// Whether the packet that should be playing in that microsecond is due, and wasn't heard.
spec fn Listener.is_silent_at(self, moment: Int, due: Int) -> Bool {
  elapsed = moment - @call.start.micros() - @call.playout_delay.micros()
  number = elapsed / @call.packet_interval.micros()
  elapsed >= 0 and number < due and not @has_heard(number)
}

spec fn CallReport.is_silent_at(self, moment: Int) -> Bool {
  any gap in @gaps {
    gap.start.micros() <= moment < (gap.start + gap.duration).micros()
  }
}

// The gaps are in order, with speech between them, so one silence is never reported as two.
spec fn CallReport.has_separate_gaps(self) -> Bool {
  every index, gap in @gaps {
    gap.duration > 0s
      and every earlier in @gaps[..index] { earlier.start + earlier.duration < gap.start }
  }
}

spec fn CallReport.totals_its_gaps(self, call: Call) -> Bool {
  @silence.micros() == @gaps.sum(gap => gap.duration.micros())
    and @silence.micros() == @packets_missed * call.packet_interval.micros()
    and every gap in @gaps { gap.duration <= @longest_gap }
    and if @gaps.is_empty() {
      @longest_gap == 0s
    } else {
      any gap in @gaps { gap.duration == @longest_gap }
    }
}

spec fn is_gap_of(gap: Gap, run: Run, call: Call) -> Bool {
  offset = call.start.micros() + call.playout_delay.micros()
  gap.start.micros() == offset + run.first * call.packet_interval.micros()
    and (gap.start + gap.duration).micros() == offset + run.end * call.packet_interval.micros()
}

fn Listener.packets_due(self, now: Time, outcome: Outcome) -> Size {
  claim @are_due(result, now, outcome)

  last = if outcome.stopped_at() is some(at) { min(now, at - 1us) } else { now }
  if last < @call.played_at(0) { return 0 }
  min((last - @call.played_at(0)) / @call.packet_interval + 1, @call.packet_count())
}

// Returns the runs that weren't heard, among the first `due` packets.
fn Listener.missed(self, due: Size) -> List<Run> {
  claim are_in_order(result, 1) and every run in result { run.end <= due }
  claim every number: Size {
    covers(result, number) == (number < due and not @has_heard(number))
  }

  claim result.sum(run => run.end - run.first) == @count_missed(due)
  claim @losses_before(due).sum_up(result)

  var missed = List<Run>(), first: Size = 0
  for index, run in @heard {
    invariant are_in_order(missed, 1) and every each in missed { each.end < min(first, due) }
    invariant every number: Size {
      covers(missed, number) == (number < min(first, due) and not @has_heard(number))
    }

    invariant missed.sum(each => each.end - each.first) == @count_missed(min(first, due))
    invariant first == (@heard[..index].last()?.end else 0)
    invariant (@heard.get(index - 1)?.losses else Losses {}).sum_up(missed)

    if run.first >= due { break }
    if first < run.first { missed.push(Run { first, end: run.first }) }
    proof count_stretch(self, first, run.first, false)
    proof count_stretch(self, run.first, min(run.end, due), true)
    first = run.end
  }

  proof count_stretch(self, min(first, due), due, false)
  if first < due { missed.push(Run { first, end: due }) }
  missed
}

proof fn count_stretch(listener: Listener, first: Int, end: Int, is_heard: Bool) {
  require 0 <= first <= end, every number in first..end { listener.has_heard(number) == is_heard }

  claim listener.count_missed(end) - listener.count_missed(first)
    == if is_heard { 0 } else { end - first }

  if first < end { count_stretch(listener, first, end - 1, is_heard) }
}
