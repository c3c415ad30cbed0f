// How a busy thread finds out that it has been canceled, or is past its deadline. Whether another
// thread has stopped the run is a matter for threads/stopping.stet.

import tasks

// Fails if this thread has been canceled or is past its deadline. It's cheap enough to call for
// each batch or event.
pub fn check() fails tasks.CancelReason {
  // A cancel from another thread only arrives at a wait. `yield_now` doesn't always make one, even
  // after a long computation, and so would let one more call begin.
  _ = tasks.sleep(0s)
  check_arrived()
}

// Fails only for a cancel that has already arrived, as it has if it cut a wait short.
pub fn check_arrived() fails tasks.CancelReason {
  if tasks.cancel_reason() is some(reason) { fail reason }
}

// At a few nanoseconds each, these take well under a millisecond.
const steps_between_checks = 1 << 16

// Spaces out the checks in work whose steps are too small to have one each.
pub type Pace { steps: Int = 0 }

pub fn Pace.new() -> Pace { Pace {} }

pub inline fn Pace.spend(edit self, steps: Size) fails tasks.CancelReason {
  @steps += steps
  if @steps < steps_between_checks { return }
  @steps = 0
  check()
}
