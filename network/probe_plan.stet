// What the probes find and where traffic goes, worked out from the scenario alone. The prober is
// proved to agree with this, and none of it runs.

import ./prober { DrillStage, Progress, Switch }
import ./wire { is_down }
import /scenario { Drill, Link, LinkName, Probing, Time }

// Probes are numbered from 0.
pub data ProbePlan { main: Link, probing: Probing, drill: Drill }

pub spec fn ProbePlan.sent_at(self, number: Size) -> Duration { @probing.interval * number }

pub spec fn ProbePlan.succeeds(self, number: Size) -> Bool {
  round_trip = @main.delay * 2
  round_trip <= @probing.timeout
    and not is_down(@main.outages, @sent_at(number), @sent_at(number) + round_trip)
}

pub spec fn ProbePlan.known_at(self, number: Size) -> Duration {
  @sent_at(number) + if @succeeds(number) { @main.delay * 2 } else { @probing.timeout }
}

// How many probes have ended by `now`.
pub spec fn ProbePlan.ended_by(self, now: Time) -> Size {
  latest = now / @probing.interval
  latest + Int(@known_at(latest) <= now)
}

// Whether the last `length` of the first `count` probes all had this outcome.
pub spec fn ProbePlan.ends_run(self, count: Size, length: Size, outcome: Bool) -> Bool {
  length <= count and every number in count - length..count { @succeeds(number) == outcome }
}

pub spec fn ProbePlan.drill_end(self) -> Duration { @drill.start + @drill.duration }

pub spec fn ProbePlan.is_in_drill(self, time: Duration) -> Bool {
  @drill.start <= time < @drill_end()
}

spec fn ProbePlan.drill_stage_at(self, now: Time) -> DrillStage {
  if @drill.duration == 0s or now < @drill.start { return :not_started }
  if now < @drill_end() { :started } else { :ended }
}

pub spec fn ProbePlan.progress_by(self, now: Time) -> Progress {
  Progress { probes: @ended_by(now), drill: @drill_stage_at(now) }
}

// When the latest of those probes ended, and when the drill reached that stage.
pub spec fn ProbePlan.probed_at(self, progress: Progress) -> Duration {
  if progress.probes == 0 { 0s } else { @known_at(progress.probes - 1) }
}

pub spec fn ProbePlan.edge_at(self, progress: Progress) -> Duration {
  match progress.drill {
    :not_started => 0s
    :started => @drill.start
    :ended => @drill_end()
  }
}

pub spec fn ProbePlan.time_of(self, progress: Progress) -> Duration {
  max(@probed_at(progress), @edge_at(progress))
}

// Leaves out the latest probe, or the drill's start or end if that came after it. Within a
// microsecond, the probes come first.
pub spec fn ProbePlan.before(self, progress: Progress) -> Progress? {
  if progress.drill is not :not_started and @probed_at(progress) <= @edge_at(progress) {
    drill: DrillStage = if progress.drill is :ended { :started } else { :not_started }
    return Progress { ..progress, drill }
  }

  if progress.probes > 0 { Progress { ..progress, probes: progress.probes - 1 } } else { none }
}

pub spec fn ProbePlan.link_after(self, progress: Progress) -> LinkName {
  decreases progress.probes + Int(progress.drill)

  before = @before(progress) else return :main
  if @is_in_drill(@time_of(progress)) { return :standby }
  if @ends_run(progress.probes, @probing.successes_to_return, true) { return :main }
  if @ends_run(progress.probes, @probing.failures_to_leave, false) {
    :standby
  } else {
    @link_after(before)
  }
}

pub spec fn ProbePlan.switches_after(self, progress: Progress) -> [Switch] {
  decreases progress.probes + Int(progress.drill)

  before = @before(progress) else return []
  earlier = @switches_after(before)
  if @link_after(progress) == @link_after(before) { return earlier }
  earlier + [Switch { at: @time_of(progress), to: @link_after(progress) }]
}

pub spec fn ProbePlan.link_at(self, now: Time) -> LinkName { @link_after(@progress_by(now)) }

pub spec fn ProbePlan.switches_by(self, now: Time) -> [Switch] {
  @switches_after(@progress_by(now))
}

// Whether no drill is on, and the latest probes to have ended are the required run of successes.
pub spec fn ProbePlan.may_return(self, now: Time) -> Bool {
  not @is_in_drill(now) and @ends_run(@ended_by(now), @probing.successes_to_return, true)
}
