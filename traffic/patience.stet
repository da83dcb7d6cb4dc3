// When a caller has heard too much silence, and hangs up.

part of listener

// From some moment up to `end`, the caller hears just speech or just silence.
data Stretch { is_silent: Bool, end: Duration }

// How many of the microseconds from `first` up to `end` are silent, if no more packets come.
spec fn Listener.silence_in(self, first: Int, end: Int) -> Int {
  range_list(first, end).count(moment => @is_silent_at(moment, @call.packet_count()))
}

pub spec fn Listener.is_fed_up_at(self, moment: Int) -> Bool {
  @call.patience is some(patience)
    and @silence_in(moment - patience.window.micros(), moment) >= patience.silence.micros()
}

pub spec fn Listener.is_patient_before(self, time: Duration) -> Bool {
  every moment: Int {
    if moment < time.micros() { not @is_fed_up_at(moment) }
  }
}

// Whether the call's own times, and what was heard, bear out that outcome until just before `time`.
pub spec fn Listener.bears_out(self, outcome: Outcome, time: Duration) -> Bool {
  match outcome {
    :not_started => time <= @call.start and @is_patient_before(@call.start + 1us)
    :in_progress => @call.start <= time <= @call.end() and @is_patient_before(time)
    :completed(at) => at <= time and at == @call.end() and @is_patient_before(at)
    :blocked(at) => at <= time and at == @call.start and at < @call.end() and @is_patient_before(at)
    :cut(at) => at <= time and @call.start < at < @call.end() and @is_patient_before(at + 1us)
    :hung_up(at) =>
      at <= time and at < @call.end() and @is_patient_before(at) and @is_fed_up_at(at.micros())
  }
}

// Whether the gaps cover the patience's silence, in the window that ends at that microsecond.
spec fn CallReport.exhausts(self, call: Call, moment: Int) -> Bool {
  call.patience is some(patience)
    and @silence_in(moment - patience.window.micros(), moment) >= patience.silence.micros()
}

spec fn CallReport.silence_in(self, first: Int, end: Int) -> Int {
  range_list(first, end).count(moment => @is_silent_at(moment))
}

// Whether the caller hung up at the first moment that these gaps exhausted their patience, unless
// the call was over by then.
pub spec fn CallReport.follows_patience(self, call: Call, now: Time) -> Bool {
  until = match @outcome {
    :not_started | :in_progress => now
    :completed(at) | :blocked(at) | :cut(at) | :hung_up(at) => at
  }

  every moment in 0..until.micros() { not @exhausts(call, moment) }
    and if @outcome is :cut(at) | :hung_up(at) {
      @exhausts(call, at.micros()) == (@outcome is :hung_up(_))
    }
}

// Returns `now` if the caller's patience has run out. Otherwise it returns a later time before
// which it can't, whatever arrives, or none for a call that has no patience.
pub fn Listener.earliest_hang_up(edit self, now: Time) -> Duration? {
  require @weighed_at <= now < @call.end()

  claim @call == old @call and @heard == old @heard and @weighed_at <= now
  claim (result is none) == (@call.patience is none)
  claim if result is some(at) { at >= now and (at == now) == @is_fed_up_at(now.micros()) }
  claim if result is some(at) {
    every moment in now.micros()..at.micros() { not @is_fed_up_at(moment) }
  }

  patience = try @call.patience
  window_start = now - patience.window
  entered = @silence_between(@weighed_at, now)
  left = @silence_between(@weighed_at - patience.window, window_start)
  proof window_slides(self, patience.window.micros(), @weighed_at.micros(), now.micros())
  @recent_silence += entered - left
  @weighed_at = now
  if @recent_silence >= patience.silence { return now }

  // The silence in the window can't grow while speech enters it, or while silence leaves it.
  // Without this, a caller who's nearly out of patience would be asked every microsecond.
  (entering, leaving) = (@stretch_from(now), @stretch_from(window_start))
  var grows_from: Duration = now
  if not entering.is_silent { grows_from = entering.end }
  if leaving.is_silent { grows_from = max(grows_from, leaving.end + patience.window) }
  prove every later: Int {
    if now.micros() <= later {
      @silence_in(later - patience.window.micros(), later)
        <= @recent_silence.micros() + max(later - grows_from.micros(), 0)
    }
  } by {
    grows_slowly(self, patience.window.micros(), now.micros(), grows_from.micros(), later)
  }

  grows_from + (patience.silence - @recent_silence)
}

fn Listener.silence_between(self, first: Duration, end: Duration) -> Duration {
  proved require -max_time <= first <= end <= max_time and end < @call.end()

  claim result.micros() == @silence_in(first.micros(), end.micros())

  var silence = 0s, at = first
  while at < end {
    invariant first <= at <= end and silence.micros() == @silence_in(first.micros(), at.micros())

    stretch = @stretch_from(at)
    next = min(stretch.end, end)
    if stretch.is_silent { silence += next - at }
    at = next
  }

  silence
}

// A packet that hasn't come counts as silence, even if it still could.
fn Listener.stretch_from(self, moment: Duration) -> Stretch {
  proved require moment < @call.end()

  claim moment < result.end
  claim every other in moment.micros()..result.end.micros() {
    @is_silent_at(other, @call.packet_count()) == result.is_silent
  }

  if moment < @call.played_at(0) { return Stretch { is_silent: false, end: @call.played_at(0) } }

  number = (moment - @call.played_at(0)) / @call.packet_interval
  at = @heard.partition_point(run => run.first <= number)
  Stretch { is_silent: at == 0 or @heard[at - 1].end <= number, end: @call.played_at(number + 1) }
}
