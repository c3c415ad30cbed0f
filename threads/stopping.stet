// How a run stops.

part of readout

fn wait_for<T: Owned>(waker: tasks.Notify, pick: nonblocking fn() -> T?) -> T {
  next = waker.wait_for_item(() => {
    if is_stopped() { fail tasks.CancelReason.by_sibling }
    pick()
  })

  :ok(value) = take next else {
    fail tasks.cancel_reason() else panic("only a cancel ends the wait early")
  }

  value
}

fn stop_run(thread: Int) {
  Plans.stop(thread)
  for reader in 0..Plans.setup().readers { Banks.close(reader) }
}

fn is_stopped() -> Bool { Plans.stopper() is not none }

// Fails if this thread has been canceled, or another has stopped the run.
fn check_running() fails tasks.CancelReason {
  stopping.check()
  if is_stopped() { fail :by_sibling }
}
