// The far end of a call, which hears a gap wherever a packet isn't there in time to be played.

import /scenario { Call, Time }

// A stretch of silence. Its start is when the first missing packet should have been played.
pub data Gap { start: Duration, duration: Duration }

// It covers the packets whose time to be played has come, so the last gap may still grow.
pub data CallReport {
  packets_due: Int,
  packets_missed: Int = 0,
  // The sum of the gaps.
  silence: Duration = 0s,
  longest_gap: Duration = 0s,
  gaps: List<Gap> = [],
}

// The packets from `first` up to, but not including, `end`.
data Run { first: Size, end: Size }

pub type Listener {
  pub readonly call: Call,
  // The packets that came in time, in order. Runs keep a long call from needing much memory.
  heard: List<Run> = [],
}

pub fn Listener.new(call: Call) -> Listener { Listener { call } }

// Packets can come in any order, as they do when traffic moves to a quicker link, but only once.
pub fn Listener.receive(edit self, number: Size, now: Time) {
  if now > @call.played_at(number) { return }

  at = @heard.partition_point(run => run.first < number)
  if at > 0 and @heard[at - 1].end == number {
    @heard[at - 1].end += 1
  } else {
    @heard.insert(at, Run { first: number, end: number + 1 })
  }
}

pub fn Listener.report(self, now: Time) -> CallReport {
  packets_due = @packets_due(now)
  var report = CallReport { packets_due }
  for run in @missed(packets_due) {
    duration = @call.packet_interval * (run.end - run.first)
    report.packets_missed += run.end - run.first
    report.silence += duration
    report.longest_gap = max(report.longest_gap, duration)
    report.gaps.push(Gap { start: @call.played_at(run.first), duration })
  }

  report
}

fn Listener.packets_due(self, now: Time) -> Size {
  if now < @call.played_at(0) { return 0 }
  min((now - @call.played_at(0)) / @call.packet_interval + 1, @call.packet_count())
}

// Returns the runs that weren't heard, among the first `due` packets.
fn Listener.missed(self, due: Size) -> List<Run> {
  var missed = List<Run>(), first: Size = 0
  for run in @heard {
    if run.first >= due { break }
    if first < run.first { missed.push(Run { first, end: run.first }) }
    first = run.end
  }

  if first < due { missed.push(Run { first, end: due }) }
  missed
}
