// An event builder for a telescope whose sensors mostly see background light.
//
// Reader threads hold each sensor's recent hits in a ring, and send the bright ones to trigger
// threads. A trigger pins a window of time when nearby sensors fire together, overlapping windows
// merge, and builder threads gather each window into an event. Everything else is released.
//
// This file has all that a caller sees. threads/ has each thread's loop and what they share, and
// stages/ has the steps that those loops take.

pub module

part threads/run, threads/banks, threads/stopping
part threads/reading, threads/searching, threads/building

import tasks
import ./stages/backlog { Backlog }
import ./stages/bank { Bank, Fragment, Stored, listed_at }
import ./stages/cancels
import ./stages/events { Assembler, Gathered }
import ./stages/exchange { Clearance, Exchange, Job, Wakers, end_of_time, nap }
import ./stages/hits
import ./stages/loans { Loans }
import ./stages/meter
import ./stages/prescaler { Prescaler }
import ./stages/reader
import ./stages/rings
import ./stages/summaries { Summary }
import ./stages/trigger { Trigger }

pub type Time = hits.Time
pub type SensorId = hits.SensorId
pub type Hit = hits.Hit
pub type Span = hits.Span
pub type BlindSpan = hits.BlindSpan
pub type Position = trigger.Position
pub type Nanoseconds = trigger.Nanoseconds
pub type Rule = trigger.Rule
pub type Prescale = prescaler.Prescale
pub type Veto = meter.Veto
pub type Share = reader.Share
pub type BadInput = reader.BadInput
pub type Event = events.Event
pub type Tally = rings.Tally
pub type RuleTally = prescaler.RuleTally

pub data Setup {
  sensors: List<Position>,
  // Each rule gets a trigger thread.
  triggers: List<Rule> where not it.is_empty(),
  // How many hits each sensor's ring holds. A hit takes 4 bytes, or 12 once any has had a charge
  // over 255 or has come 17 ms after the oldest time that's still needed.
  ring_size: Size where it >= 1,
  readers: Size where it >= 1 = 1,
  builders: Size where it >= 1 = 1,
  // A reader waits while it's more than this far ahead of the slowest trigger or builder, in the
  // hits' own time. It never waits for room in a ring.
  max_lead_ns: Nanoseconds = 10_000_000,
  // When to set aside a sensor that has far too many hits. With none, no sensor ever is.
  veto: Veto? = none,
}

// A sensor's position isn't finite, so it could never be near another.
pub data BadPosition { sensor: Int }

pub BadPosition is Shown {
  fn text(self) -> Text { "the position of sensor {@sensor} isn't finite" }
}

// `work` was called after every role had been taken. A readout serves just one run.
pub data TooManyThreads {}

pub TooManyThreads is Shown {
  fn text(self) -> Text {
    "a readout takes just `thread_count()` threads, for just one run"
  }
}

// What became of each sensor's hits and each rule's candidates, in the setup's order.
pub data Account { sensors: List<Tally>, triggers: List<RuleTally> = [] }

pub fn Account.stored(self) -> Int { @sensors.sum(tally => tally.stored) }

pub fn Account.lost(self) -> Int { @sensors.sum(tally => tally.lost) }

pub fn Account.vetoed(self) -> Int { @sensors.sum(tally => tally.vetoed) }

// How many threads have to call `work`.
pub fn Setup.thread_count(self) -> Int { @readers + @triggers.size + @builders }

// The rings and windows of one run. Provide it around the threads:
//
//     account = with readout.Running = Readout(setup) {
//       cores.each(setup.thread_count(), _ => readout.work(open, read, on_event, on_blind))
//       readout.account()
//     }
//
// The program starts the threads, since a package that did would need all of its rights.
pub type Readout { setup: Setup, wakers: Wakers }

pub fn Readout.new(take setup: Setup) -> Readout fails BadPosition uses tasks {
  for sensor, at in setup.sensors {
    if not [at.x, at.y, at.z].all(meters => meters.is_finite()) { fail BadPosition { sensor } }
  }

  Readout { setup, wakers: Wakers() }
}

pub port Running {}

pub Readout is Running {
  with Plans = Run {
    setup: @setup,
    wakers: @wakers,
    tallies: @setup.triggers.map(_ => RuleTally {}),
  }

  with Meeting = Exchange(
    @wakers,
    @setup.readers,
    @setup.triggers.map(rule => rule.lookback()),
    @setup.max_lead_ns,
  )

  with Banks = List.filled_by(@setup.readers, index => LockedBank {
    bank: Bank(share_of(@setup, index), @setup.ring_size, min_charge_of(@setup), @setup.veto),
  })
}

// Does the work of one reader, trigger or builder, until every source has ended and there's nothing
// left for this thread to do.
//
// A reader calls `open` once, and then `read` again and again. That pushes the next batch of its
// sensors' hits onto an empty list, and returns the time that the batch ends just before, or none
// if it's the last. A batch has all their hits since the one before, with each sensor's in time
// order.
//
// Builders call `on_event`, and readers call `on_blind` for each blind span and veto, so several
// calls can run at once. With one builder, events come in order.
//
// This fails if every role has been taken. A run stops if any of the four functions fails, if a
// batch is bad, or if a thread is canceled. The thread that stopped it then fails with that cause,
// and the others just return, so let the failure reach `cores.each`. A reader that's stopped still
// reports all of its blind spans and vetoes first.
pub fn work<Source: Owned, E>(
  open: fn(Share) -> Source fails E,
  read: fn(edit Source, edit List<Hit>) -> Time? fails E,
  on_event: fn(take Event) fails E,
  on_blind: fn(BlindSpan) fails E,
) fails E | BadInput | TooManyThreads | tasks.CancelReason uses tasks, Plans, Meeting, Banks {
  thread = Plans.join() else fail TooManyThreads {}
  run_role(thread, open, read, on_event, on_blind) catch cause {
    // The reports can take long, and `cores.each` cancels no other thread until they're over.
    stop_run(thread)
    if thread < Plans.setup().readers {
      // The cause matters more.
      report_blind(thread, Banks.unreported(thread), on_blind) catch _ {}
    }

    // Another thread's failure could reach the caller first, and hide the cause.
    if Plans.stopper() == thread { fail cause }
  }
}

// Returns the account so far. It can be called during a run, or after one that failed.
pub fn account() -> Account uses Plans, Banks {
  Account {
    sensors: List.filled_by(Plans.setup().readers, index => Banks.tallies(index)).flatten(),
    triggers: Plans.tallies(),
  }
}
