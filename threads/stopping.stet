// How a run stops.
//
// A thread that fails, or is canceled, calls `stop_run`. The first to do so is the run's `stopper`,
// and its failure is the cause. The others learn of it at the next of these, and then fail with
// `by_sibling`, which `work` doesn't pass on:
// - `check_running`, before they begin a step that may be long or that calls the caller's code.
// - `wait_for` or `wait_until`, while they wait for another thread.
// - `Banks.store`, if a reader was reading at the time.
//
// Within one search, a trigger looks only for a cancel (stages/cancels.stet). `cores.each` sends it
// one when the stopper's `work` fails.

part of readout

// It also closes the banks, which is how a batch that was being read gets dropped. A reader takes
// its own bank's lock for each batch anyway, and asking for the stopper a second time made short
// batches slower, since all the threads share that lock.
fn stop_run(thread: Int) {
  Plans.stop(thread)
  for reader in 0..Plans.setup().readers { Banks.close(reader) }
}

// Fails if this thread has been canceled, or another has stopped the run.
fn check_running() fails tasks.CancelReason {
  cancels.check()
  check_not_stopped()
}

// Waits until `pick` returns a value, and fails as `check_running` does.
fn wait_for<T: Owned>(waker: tasks.Notify, pick: nonblocking fn() -> T?) -> T {
  next = waker.wait_for_item(() => {
    check_not_stopped()
    pick()
  })

  :ok(value) = take next else {
    cancels.check_arrived()
    panic("only a cancel ends the wait early")
  }

  value
}

fn wait_until(waker: tasks.Notify, is_ready: nonblocking fn() -> Bool) {
  _ = wait_for(waker, () => if is_ready() { true } else { none })
}

fn check_not_stopped() fails tasks.CancelReason {
  if Plans.stopper() is not none { fail :by_sibling }
}

fn Run.stopper(self) -> Int? { @stopper }

// Tells the other threads to stop, unless they've already been told.
fn Run.stop(edit self, thread: Int) {
  claim @stopper == (old @stopper else thread)

  if @stopper is not none { return }
  @stopper = thread
  for waker in [@wakers.readers, @wakers.triggers, @wakers.builders] { waker.wake_all() }
}
