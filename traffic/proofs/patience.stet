// Why a caller hangs up neither early nor late.

part of listener

// As a window moves on, it gains the silence that enters it, and loses the silence that leaves.
proof fn window_slides(listener: Listener, window: Int, from: Int, to: Int) {
  require 0 < window, from <= to

  claim listener.silence_in(to - window, to)
    == listener.silence_in(from - window, from)
      + listener.silence_in(from, to)
      - listener.silence_in(from - window, to - window)
}

// The silence in a window grows by at most a microsecond at a time, and not before `grows_from`.
proof fn grows_slowly(listener: Listener, window: Int, now: Int, grows_from: Int, later: Int) {
  spec count = listener.call.packet_count()

  require 0 < window, now <= grows_from, now <= later
  require every moment in now..grows_from {
    not listener.is_silent_at(moment, count) or listener.is_silent_at(moment - window, count)
  }

  claim listener.silence_in(later - window, later)
    <= listener.silence_in(now - window, now) + max(later - grows_from, 0)

  decreases later - now

  if now < later { grows_slowly(listener, window, now, grows_from, later - 1) }
}

// A report leaves out only the packets that were to be played after its caller's last decision.
pub proof fn gaps_explain_outcome(listener: Listener, report: CallReport, now: Time) {
  require listener.is_described_by(report, now) and listener.bears_out(report.outcome, now)

  claim report.follows_patience(listener.call, now)

  spec until = (report.outcome.stopped_at() else now).micros()
  prove every moment: Int {
    if moment < until {
      report.is_silent_at(moment) == listener.is_silent_at(moment, listener.call.packet_count())
    }
  } by {
    is_due_in_time(listener, report, now, moment)
  }

  prove every moment in 0..=until {
    report.exhausts(listener.call, moment) == listener.is_fed_up_at(moment)
  }
}

proof fn is_due_in_time(listener: Listener, report: CallReport, now: Time, moment: Int) {
  spec call = listener.call

  require listener.are_due(report.packets_due, now, report.outcome)
  require moment < min(now, report.outcome.stopped_at() else now).micros()

  claim listener.is_silent_at(moment, report.packets_due)
    == listener.is_silent_at(moment, call.packet_count())
}
