// An event builder for a telescope whose sensors mostly see background light.
//
// Reader threads hold each sensor's recent hits in a ring, and send the bright ones to trigger
// threads. A trigger pins a window of time when nearby sensors fire together, overlapping windows
// merge, and builder threads gather each window into an event. Everything else is released.

pub module

import cores
import tasks
import ./stages/bank { Bank, Fragment }
import ./stages/exchange { Exchange, Wakers, end_of_time }
import ./stages/hits
import ./stages/reader { Reader }
import ./stages/ring
import ./stages/trigger { Trigger }

pub type Time = hits.Time
pub type SensorId = hits.SensorId
pub type Hit = hits.Hit
pub type Span = hits.Span
pub type BlindSpan = hits.BlindSpan
pub type Position = trigger.Position
pub type Nanoseconds = trigger.Nanoseconds
pub type Rule = trigger.Rule
pub type Share = reader.Share
pub type BadInput = reader.BadInput
pub type Event = bank.Event
pub type Tally = ring.Tally

// This is the most that `cores.each` can start.
pub const max_threads = 256

pub data Setup {
  sensors: List<Position>,
  // Each rule gets a trigger thread.
  triggers: List<Rule> where not it.is_empty(),
  // How many hits each sensor's ring holds. A hit takes 16 bytes.
  ring_size: Size where it >= 1,
  readers: Size where it >= 1 = 1,
  builders: Size where it >= 1 = 1,
  // A reader waits while it's more than this far ahead of the slowest trigger or builder, in the
  // hits' own time. It never waits for room in a ring.
  max_lead_ns: Nanoseconds = 10_000_000,
}

pub type BadSetup = too_many_threads | position_not_finite(Int)

pub BadSetup is Shown {
  fn text(self) -> Text {
    match self {
      :too_many_threads => "readers, triggers and builders come to over {max_threads} threads"
      :position_not_finite(sensor) => "the position of sensor {sensor} isn't finite"
    }
  }
}

// What became of every hit in a run.
pub data Account { sensors: List<Tally> }

pub fn Account.stored(self) -> Int { @sensors.sum(tally => tally.stored) }

pub fn Account.lost(self) -> Int { @sensors.sum(tally => tally.lost) }

// Runs a readout until every reader's source has ended, and every event has been delivered.
//
// Each reader calls `open` once, and then `read` again and again. That pushes the next batch of its
// sensors' hits onto an empty list, and returns the time that the batch ends just before, or none
// if it's the last. A batch has all their hits since the one before, with each sensor's in time
// order.
//
// Builders call `on_event`, and readers call `on_blind`, so several calls can run at once. With one
// builder, events come in order. If any of the four functions fails, or the caller is canceled, the
// run stops and fails, and what's still in the rings is dropped.
//
// Only main's own task can call this, since it starts threads.
pub fn run<Source: Owned, E: Copy>(
  setup: Setup,
  open: concurrent fn(Share) -> Source fails E,
  read: concurrent fn(edit Source, edit List<Hit>) -> Time? fails E,
  on_event: concurrent fn(take Event) fails E,
  on_blind: concurrent fn(BlindSpan) fails E,
) -> Account fails E | BadSetup | BadInput | tasks.CancelReason uses tasks {
  check(setup)

  wakers = Wakers()
  lookbacks = setup.triggers.map(rule => rule.lookback())
  var banks = List.filled_by(setup.readers, index => LockedBank {
    bank: Bank(share_of(setup, index), setup.ring_size),
  })

  with Banks = edit banks, Meeting = Exchange(wakers, setup.readers, lookbacks) {
    cores.each(thread_count(setup), thread => {
      if thread < setup.readers {
        share = share_of(setup, thread)
        var source = open(share)
        run_reader(setup, wakers, share, batch => read(edit source, edit batch), on_blind)
      } else if thread < setup.readers + setup.triggers.size {
        run_trigger(setup, wakers, thread - setup.readers)
      } else {
        run_builder(setup, wakers, on_event)
      }
    })
  }

  var sensors = List<Tally>()
  for edit locked in banks {
    for span in locked.bank.release(end_of_time) { on_blind(span) }
    sensors.append(locked.bank.tallies())
  }

  Account { sensors }
}

fn check(setup: Setup) fails BadSetup {
  if thread_count(setup) > max_threads { fail :too_many_threads }
  for index, at in setup.sensors {
    if not [at.x, at.y, at.z].all(meters => meters.is_finite()) { fail :position_not_finite(index) }
  }
}

fn thread_count(setup: Setup) -> Int { setup.readers + setup.triggers.size + setup.builders }

fn share_of(setup: Setup, index: Int) -> Share {
  Share {
    reader: index,
    first: u32(setup.sensors.size * index / setup.readers),
    end: u32(setup.sensors.size * (index + 1) / setup.readers),
  }
}

locked port Meeting = Exchange { horizon_after, post, collect, report, assign, unpin }

// Each reader's rings have a lock of their own, which only builders compete with it for.
port Banks {
  store(index: Int, horizon: Int, batch: [Hit]) -> List<BlindSpan>
  gather(index: Int, window: Span) -> Fragment
}

locked type LockedBank { bank: Bank }

LockedBank is Banks {
  fn store(edit self, _index: Int, horizon: Int, batch: [Hit]) -> List<BlindSpan> {
    ended = @bank.release(horizon)
    @bank.store(batch)
    ended
  }

  fn gather(self, _index: Int, window: Span) -> Fragment { @bank.gather(window) }
}

fn run_reader<E>(
  setup: Setup,
  wakers: Wakers,
  share: Share,
  read: fn(edit List<Hit>) -> Time? fails E,
  on_blind: fn(BlindSpan) fails E,
) fails E | BadInput | tasks.CancelReason {
  min_charge = setup.triggers.map(rule => rule.min_charge).min() else panic("there's a trigger")
  var checker = Reader(share, min_charge), batch = List<Hit>()
  while checker.until < end_of_time {
    must_reach = checker.until - setup.max_lead_ns
    batch.clear()
    until = if read(edit batch) is some(time) { Int(time) } else { end_of_time }
    summary = Frozen.of(checker.summarize(batch, until))

    horizon = wait_for(wakers.readers, () => Meeting.horizon_after(must_reach))
    ended = Banks.store(share.reader, horizon, batch)
    Meeting.post(share.reader, summary, until)
    for span in ended { on_blind(span) }
  }
}

fn run_trigger(setup: Setup, wakers: Wakers, index: Int) {
  var finder = Trigger(setup.triggers[index], setup.sensors), searched = 0
  while searched < end_of_time {
    delivery = wait_for(wakers.triggers, () => Meeting.collect(index, searched))
    for summary in delivery.summaries { finder.add(summary) }
    searched = delivery.until
    Meeting.report(index, finder.search(searched), searched)
  }
}

fn run_builder<E>(setup: Setup, wakers: Wakers, on_event: fn(take Event) fails E)
    fails E | tasks.CancelReason {
  while wait_for(wakers.builders, () => Meeting.assign()) is :build(window) {
    fragments = List.filled_by(setup.readers, index => Banks.gather(index, window.span))

    // The rings can move on while the event is sorted and delivered.
    Meeting.unpin(window.number)
    on_event(bank.assemble(window, fragments))
  }
}

fn wait_for<T: Owned>(waker: tasks.Notify, pick: nonblocking fn() -> T?) -> T {
  :ok(value) = waker.wait_for_item(pick) else {
    fail tasks.cancel_reason() else panic("only a cancel ends the wait early")
  }

  value
}
