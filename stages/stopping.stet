// How a busy thread finds out that its run has been stopped.

import tasks

// Fails if this thread has been canceled or is past its deadline. It's cheap enough to call for
// each batch or event.
pub fn check() fails tasks.CancelReason {
  // A cancel from another thread only arrives at a wait, so `cancel_reason` alone would miss it.
  if not tasks.yield_now() {
    fail tasks.cancel_reason() else panic("the thread was canceled")
  }
}
