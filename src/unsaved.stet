// What the client and the log are told when a change isn't saved, or may not have been.
import rate_limit
import ./refusals { Refusal }

pub fn report<E: Shown>(cause: E, is_unknown: Bool) -> Refusal {
  claim if result.error is :unknown { Log.line called }

  if is_unknown or LogThrottle.allows_line(Clock.monotonic()) {
    Log.line("can't save a change: {cause}")
  }

  if is_unknown {
    return Refusal(:unknown, "the write may or may not have been saved")
  }

  Refusal(:unavailable, "the server can't save that now")
}

// All sessions share one line a second, since a full server refuses as fast as its clients retry.
shared port LogThrottle = Throttle { allows_line }
default LogThrottle = Throttle {}

type Throttle { window: rate_limit.Window = rate_limit.Window() }

fn Throttle.allows_line(edit self, now: MonotonicTime) -> Bool {
  @window.try_take(rate_limit.WindowLimit { n: 1, per: 1s }, now) is :allowed
}
