// When a caller has heard too much silence, and hangs up.

part of listener

// From some moment up to `end`, the caller hears just speech or just silence.
data Stretch { is_silent: Bool, end: Duration }

// Returns `now` if the caller's patience has run out. Otherwise it returns a later time before
// which it can't, whatever arrives, or none for a call that has no patience.
pub fn Listener.earliest_hang_up(edit self, now: Time) -> Duration? {
  require @weighed_at <= now < @call.end()

  patience = try @call.patience
  window_start = now - patience.window
  entered = @silence_between(@weighed_at, now)
  left = @silence_between(@weighed_at - patience.window, window_start)
  @recent_silence += entered - left
  @weighed_at = now
  if @recent_silence >= patience.silence { return now }

  // The silence in the window can't grow while speech enters it, or while silence leaves it.
  // Without this, a caller who's nearly out of patience would be asked every microsecond.
  (entering, leaving) = (@stretch_from(now), @stretch_from(window_start))
  var grows_from: Duration = now
  if not entering.is_silent { grows_from = entering.end }
  if leaving.is_silent { grows_from = max(grows_from, leaving.end + patience.window) }
  grows_from + (patience.silence - @recent_silence)
}

fn Listener.silence_between(self, first: Duration, end: Duration) -> Duration {
  var silence = 0s, at = first
  while at < end {
    stretch = @stretch_from(at)
    next = min(stretch.end, end)
    if stretch.is_silent { silence += next - at }
    at = next
  }

  silence
}

// A packet that hasn't come counts as silence, even if it still could.
fn Listener.stretch_from(self, moment: Duration) -> Stretch {
  if moment < @call.played_at(0) { return Stretch { is_silent: false, end: @call.played_at(0) } }

  number = (moment - @call.played_at(0)) / @call.packet_interval
  at = @heard.partition_point(run => run.first <= number)
  Stretch { is_silent: at == 0 or @heard[at - 1].end <= number, end: @call.played_at(number + 1) }
}
