// Runs a readout for the tests, on hits that they give, and collects what it delivers.

import cores
import readout {
  Account, BadInput, BlindSpan, Event, Hit, Readout, Running, Setup, Share, Time, TooManyThreads,
}
import tasks

pub data Output { events: List<Event> = [], blind: List<BlindSpan> = [] }

fn Output.add_event(edit self, take event: Event) { @events.push(event) }

fn Output.add_blind(edit self, span: BlindSpan) { @blind.push(span) }

fn Output.all(self) -> Output { self }

pub locked port Delivered = Output { add_event, add_blind, all }

pub data Outcome { events: List<Event>, blind: List<BlindSpan>, account: Account }

// How many candidates each rule found, and how many it kept.
pub fn counts_in(account: Account) -> List<(Int, Int)> {
  account.triggers.map(tally => (tally.found, tally.kept))
}

// Returns what has come of the current run so far.
pub fn outcome_so_far() -> Outcome uses Delivered, readout.Plans, readout.Banks {
  output = Delivered.all()
  Outcome { events: output.events, blind: output.blind, account: readout.account() }
}

// One reader's source, which has given the hits before `until`.
pub data Replay { share: Share, until: Int = 0 }

// Plays hits that are in time order. Reader i's batches are `batch_ns + i` long, and it ends after
// its own last hit, so the readers don't keep in step.
pub fn Replay.read(edit self, all: [Hit], batch_ns: Int, edit batch: List<Hit>) -> Time? {
  left = all.filter(hit => @share.first <= hit.sensor < @share.end and hit.time >= @until)
  @until += batch_ns + @share.reader
  batch.extend(left.filter(hit => hit.time < @until))
  if batch.size == left.size { none } else { @until }
}

pub fn ignore<T>(_value: T) {}

// Does one thread's work in the current run. Each event and report is noted in `Delivered` before
// it's passed on.
//
// A user's functions can list their ports as this and `outcome_so_far` do, so a change to the
// package mustn't need a change to either list.
pub fn work<E>(
  read: fn(edit Replay, edit List<Hit>) -> Time? fails E,
  on_event: fn(Event) fails E = ignore,
  on_blind: fn(BlindSpan) fails E = ignore,
  on_open: fn(Share) fails E = ignore,
) fails E | BadInput | TooManyThreads | tasks.CancelReason
    uses tasks, Delivered, readout.Plans, readout.Meeting, readout.Banks {
  readout.work(
    share => {
      on_open(share)
      Replay { share }
    },
    read,
    event => {
      Delivered.add_event(event)
      on_event(event)
    },
    span => {
      Delivered.add_blind(span)
      on_blind(span)
    },
  )
}

// Starts threads for the current run, and returns when they have ended.
pub fn run_threads<E: Copy>(
  thread_count: Int,
  read: concurrent fn(edit Replay, edit List<Hit>) -> Time? fails E,
  on_event: concurrent fn(Event) fails E = ignore,
  on_blind: concurrent fn(BlindSpan) fails E = ignore,
  on_open: concurrent fn(Share) fails E = ignore,
) fails E | BadInput | TooManyThreads | tasks.CancelReason {
  cores.each(thread_count, _ => work(read, on_event, on_blind, on_open))
}

// Reads out the hits. Before each batch, a source waits for `pause` times its reader's number plus
// one.
pub fn replay(setup: Setup, all: [Hit], batch_ns: Int, pause: Duration = 0s) -> Outcome {
  with Delivered = Output {}, Running = Readout(setup) {
    run_threads(setup.thread_count(), (edit source, edit batch) => {
      if pause > 0s { _ = tasks.sleep(pause * (source.share.reader + 1)) }
      source.read(all, batch_ns, edit batch)
    })

    outcome_so_far()
  }
}

// Returns what had come of a run after `delay`, and what came of all of it.
pub fn run_and_peek(
  setup: Setup,
  delay: Duration,
  read: concurrent fn(edit Replay, edit List<Hit>) -> Time?,
  on_event: concurrent fn(Event) = ignore,
) -> (Outcome, Outcome) {
  with Delivered = Output {}, Running = Readout(setup) {
    (_, early) = tasks.all(
      () => run_threads(setup.thread_count(), read, on_event),
      () => {
        _ = tasks.sleep(delay)
        outcome_so_far()
      },
    )

    (early, outcome_so_far())
  }
}

// Each source ends after its last hit, except that of the reader `lingering`, which goes on quietly
// for a second. Returns what had come of the run halfway through that.
pub fn replay_and_linger(setup: Setup, all: [Hit], batch_ns: Int, lingering: Int) -> Outcome {
  (early, _) = run_and_peek(setup, 500ms, (edit source, edit batch) => {
    if source.read(all, batch_ns, edit batch) is some(until) { return until }
    if source.share.reader != lingering or source.until > 10_000 { return none }
    _ = tasks.sleep(100ms)
    source.until += 1000
    source.until
  })

  early
}
