// Why a caller hangs up neither early nor late.

part of listener

// As a window moves on, it gains the silence that enters it, and loses the silence that leaves.
proof fn window_slides(listener: Listener, window: Int, from: Int, to: Int) {
  require 0 < window, from <= to

  claim listener.silence_in(to - window, to)
    == listener.silence_in(from - window, from)
      + listener.silence_in(from, to)
      - listener.silence_in(from - window, to - window)

  silence_adds_up(listener, from - window, from, to)
  silence_adds_up(listener, from - window, to - window, to)
}

proof fn silence_adds_up(listener: Listener, first: Int, middle: Int, end: Int) {
  require first <= middle <= end

  claim listener.silence_in(first, end)
    == listener.silence_in(first, middle) + listener.silence_in(middle, end)
}

// The silence in a window grows by at most a microsecond at a time, and not before `grows_from`.
proof fn grows_slowly(listener: Listener, window: Int, now: Int, grows_from: Int, later: Int) {
  spec count = listener.call.packet_count()

  require 0 < window, now <= grows_from, now <= later
  require every moment in now..grows_from {
    not listener.is_silent_at(moment, count) or listener.is_silent_at(moment - window, count)
  }

  claim listener.silence_in(later - window, later)
    <= listener.silence_in(now - window, now) + max(later - grows_from, 0)

  decreases later - now

  if now < later {
    grows_slowly(listener, window, now, grows_from, later - 1)
    window_slides(listener, window, later - 1, later)
  }
}

proof fn hear_the_same(a: Listener, b: Listener) {
  require a.call == b.call and a.heard == b.heard

  claim every first: Int {
    every end: Int { a.silence_in(first, end) == b.silence_in(first, end) }
  }
}
