// An event builder for a telescope whose sensors mostly see background light.
//
// Reader threads hold each sensor's recent hits in a ring, and send the bright ones to trigger
// threads. A trigger pins a window of time when nearby sensors fire together, overlapping windows
// merge, and builder threads gather each window into an event. Everything else is released.

pub module

import tasks
import ./stages/backlog { Backlog }
import ./stages/bank { Assembler, Bank, Fragment, Gathered, Stored, listed_at }
import ./stages/exchange { Clearance, Exchange, Job, Wakers, end_of_time, nap }
import ./stages/hits
import ./stages/loans { Loans }
import ./stages/meter
import ./stages/prescaler { Prescaler }
import ./stages/reader
import ./stages/rings
import ./stages/stopping
import ./stages/trigger { Summary, Trigger }

pub type Time = hits.Time
pub type SensorId = hits.SensorId
pub type Hit = hits.Hit
pub type Span = hits.Span
pub type BlindSpan = hits.BlindSpan
pub type Position = trigger.Position
pub type Nanoseconds = trigger.Nanoseconds
pub type Rule = trigger.Rule
pub type Prescale = prescaler.Prescale
pub type Veto = meter.Veto
pub type Share = reader.Share
pub type BadInput = reader.BadInput
pub type Event = bank.Event
pub type Tally = rings.Tally
pub type RuleTally = prescaler.RuleTally

pub data Setup {
  sensors: List<Position>,
  // Each rule gets a trigger thread.
  triggers: List<Rule> where not it.is_empty(),
  // How many hits each sensor's ring holds. A hit takes 4 bytes, or 12 once any has had a charge
  // over 255 or has come 17 ms after the oldest time that's still needed.
  ring_size: Size where it >= 1,
  readers: Size where it >= 1 = 1,
  builders: Size where it >= 1 = 1,
  // A reader waits while it's more than this far ahead of the slowest trigger or builder, in the
  // hits' own time. It never waits for room in a ring.
  max_lead_ns: Nanoseconds = 10_000_000,
  // When to set aside a sensor that has far too many hits. With none, no sensor ever is.
  veto: Veto? = none,
}

// A sensor's position isn't finite, so it could never be near another.
pub data BadPosition { sensor: Int }

pub BadPosition is Shown {
  fn text(self) -> Text { "the position of sensor {@sensor} isn't finite" }
}

// `work` was called after every role had been taken. A readout serves just one run.
pub data TooManyThreads {}

pub TooManyThreads is Shown {
  fn text(self) -> Text {
    "a readout takes just `thread_count()` threads, for just one run"
  }
}

// What became of each sensor's hits and each rule's candidates, in the setup's order.
pub data Account { sensors: List<Tally>, triggers: List<RuleTally> = [] }

pub fn Account.stored(self) -> Int { @sensors.sum(tally => tally.stored) }

pub fn Account.lost(self) -> Int { @sensors.sum(tally => tally.lost) }

pub fn Account.vetoed(self) -> Int { @sensors.sum(tally => tally.vetoed) }

// How many threads have to call `work`.
pub fn Setup.thread_count(self) -> Int { @readers + @triggers.size + @builders }

// The rings and windows of one run. Provide it around the threads:
//
//     account = with readout.Running = Readout(setup) {
//       cores.each(setup.thread_count(), _ => readout.work(open, read, on_event, on_blind))
//       readout.account()
//     }
//
// The program starts the threads, since a package that did would need all of its rights.
pub type Readout { setup: Setup, wakers: Wakers }

pub fn Readout.new(take setup: Setup) -> Readout fails BadPosition uses tasks {
  for sensor, at in setup.sensors {
    if not [at.x, at.y, at.z].all(meters => meters.is_finite()) { fail BadPosition { sensor } }
  }

  Readout { setup, wakers: Wakers() }
}

pub port Running {}

pub Readout is Running {
  with Plans = Plan {
    setup: @setup,
    wakers: @wakers,
    tallies: @setup.triggers.map(_ => RuleTally {}),
  }

  with Meeting = Exchange(
    @wakers,
    @setup.readers,
    @setup.triggers.map(rule => rule.lookback()),
    @setup.max_lead_ns,
  )

  with Banks = List.filled_by(@setup.readers, index => LockedBank {
    bank: Bank(share_of(@setup, index), @setup.ring_size, min_charge_of(@setup), @setup.veto),
  })
}

// Does the work of one reader, trigger or builder, until every source has ended and there's nothing
// left for this thread to do.
//
// A reader calls `open` once, and then `read` again and again. That pushes the next batch of its
// sensors' hits onto an empty list, and returns the time that the batch ends just before, or none
// if it's the last. A batch has all their hits since the one before, with each sensor's in time
// order.
//
// Builders call `on_event`, and readers call `on_blind` for each blind span and veto, so several
// calls can run at once. With one builder, events come in order.
//
// This fails if every role has been taken. A run stops if any of the four functions fails, if a
// batch is bad, or if a thread is canceled. The thread that stopped it then fails with that cause,
// and the others just return, so let the failure reach `cores.each`. A reader that's stopped still
// reports all of its blind spans and vetoes first.
pub fn work<Source: Owned, E>(
  open: fn(Share) -> Source fails E,
  read: fn(edit Source, edit List<Hit>) -> Time? fails E,
  on_event: fn(take Event) fails E,
  on_blind: fn(BlindSpan) fails E,
) fails E | BadInput | TooManyThreads | tasks.CancelReason uses tasks, Plans, Meeting, Banks {
  thread = Plans.join() else fail TooManyThreads {}
  run_role(thread, open, read, on_event, on_blind) catch cause {
    // The reports can take long, and `cores.each` cancels no other thread until they're over.
    stop_run(thread)
    if thread < Plans.setup().readers {
      // The cause matters more.
      report_blind(thread, Banks.unreported(thread), on_blind) catch _ {}
    }

    // Another thread's failure could reach the caller first, and hide the cause.
    if Plans.stopper() == thread { fail cause }
  }
}

fn run_role<Source: Owned, E>(
  thread: Int,
  open: fn(Share) -> Source fails E,
  read: fn(edit Source, edit List<Hit>) -> Time? fails E,
  on_event: fn(take Event) fails E,
  on_blind: fn(BlindSpan) fails E,
) fails E | BadInput | tasks.CancelReason {
  (setup, wakers) = (Plans.setup(), Plans.wakers())
  if thread < setup.readers {
    share = share_of(setup, thread)
    check_running()
    var source = open(share)
    run_reader(setup, wakers, share, batch => read(edit source, edit batch), on_blind)
  } else if thread < setup.readers + setup.triggers.size {
    run_trigger(setup, wakers, thread - setup.readers)
  } else {
    run_builder(wakers, on_event)
  }
}

// Returns the account so far. It can be called during a run, or after one that failed.
pub fn account() -> Account uses Plans, Banks {
  Account {
    sensors: List.filled_by(Plans.setup().readers, index => Banks.tallies(index)).flatten(),
    triggers: Plans.tallies(),
  }
}

// Gives each thread its number, and what it needs to start. The rules' tallies are kept here too,
// since another port in `account` would break the callers that list theirs.
type Plan {
  setup: Setup,
  wakers: Wakers,
  tallies: List<RuleTally>,
  joined: Int = 0,
  stopper: Int? = none,  // The first thread that failed or was canceled.
}
  // No more threads take part than the setup has roles for.
  claim @joined <= @setup.thread_count()

// Returns none if every role has been taken.
fn Plan.join(edit self) -> Int? {
  // Each number is given out once, and none is left out.
  claim if old @joined < @setup.thread_count() {
    result == old @joined and @joined == old @joined + 1
  } else {
    result is none
  }

  if @joined == @setup.thread_count() { return none }
  @joined += 1
  @joined - 1
}

fn Plan.setup(self) -> Setup { @setup }

fn Plan.wakers(self) -> Wakers { @wakers }

fn Plan.tallies(self) -> List<RuleTally> { @tallies }

fn Plan.set_tally(edit self, trigger: Int, tally: RuleTally) {
  // No rule changes another's tally.
  claim @tallies() == (old self).tallies().with_item_at(trigger, tally)

  @tallies[trigger] = tally
}

fn Plan.stopper(self) -> Int? { @stopper }

// Tells the other threads to stop, unless they've already been told.
fn Plan.stop(edit self, thread: Int) {
  claim @stopper == (old @stopper else thread)

  if @stopper is not none { return }
  @stopper = thread
  for waker in [@wakers.readers, @wakers.triggers, @wakers.builders] { waker.wake_all() }
}

locked port Plans = Plan { join, setup, wakers, tallies, set_tally, stopper, stop }

fn min_charge_of(setup: Setup) -> u32 {
  claim every rule in setup.triggers { result <= rule.min_charge }

  setup.triggers.map(rule => rule.min_charge).min() else panic("there's a trigger")
}

fn share_of(setup: Setup, index: Int) -> Share {
  Share {
    reader: index,
    first: u32(setup.sensors.size * index / setup.readers),
    end: u32(setup.sensors.size * (index + 1) / setup.readers),
  }
}

// Each sensor has just one reader.
pub proof fn shares_lie_end_to_end(setup: Setup, index: Int) {
  require 0 <= index < setup.readers, setup.readers <= 256, setup.sensors.size < 1 << 32
  claim share_of(setup, 0).first == 0
  claim share_of(setup, index).end
    == if index + 1 < setup.readers {
      Int(share_of(setup, index + 1).first)
    } else {
      setup.sensors.size
    }
}

locked port Meeting = Exchange {
  order_for,
  horizon,
  hand_in,
  post,
  is_search_due,
  collect,
  report,
  is_job_due,
  assign,
  can_get_up,
  unpin,
}

// Each reader's rings have a lock of their own, which other threads take only if the reader is held
// up or has lost hits.
port Banks {
  store(index: Int, horizon: Int, batch: [Hit], until: Int, summary_due: Int) -> Stored
    fails BadInput | tasks.CancelReason

  close(index: Int)
  fetch_summary(index: Int) -> Summary?
  gather(index: Int, windows: [Span]) -> Fragment
  blind_in(index: Int, windows: [Span]) -> List<List<SensorId>>
  unreported(index: Int) -> List<BlindSpan>
  tallies(index: Int) -> List<Tally>
}

// A bank is closed when its run stops, and then stores no more. Its reader holds this lock for each
// batch anyway, whereas all the threads compete for the plan's.
locked type LockedBank { bank: Bank, is_closed: Bool = false }

LockedBank is Banks {
  fn store(
    edit self,
    _index: Int,
    horizon: Int,
    batch: [Hit],
    until: Int,
    summary_due: Int,
  ) -> Stored fails BadInput | tasks.CancelReason {
    if @is_closed { fail tasks.CancelReason.by_sibling }
    @bank.store(horizon, batch, until, summary_due)
  }

  fn close(edit self, _index: Int) { @is_closed = true }

  fn fetch_summary(edit self, _index: Int) -> Summary? { @bank.fetch_summary() }

  fn gather(self, _index: Int, windows: [Span]) -> Fragment {
    // No hit in the windows is missing or repeated, unless it was vetoed, or was lost and the
    // fragment says so.
    claim every hit: Hit {
      if hits.is_in_windows(hit.time, windows) {
        result.hits.value.count_of(hit) == @bank.stored_count(hit)
          and (@bank.lost_count(hit) == 0 or result.has_blind_spans)
      }
    }

    // Each window lists just the sensors whose vetoes touch it.
    claim every index, window in windows {
      @bank.are_vetoed_in(listed_at(result.vetoed_sensors, index), window)
    }

    // No hit is missing from a window without a mark, whatever the reason.
    claim every index, window in windows {
      every hit: Hit {
        if window.has(hit.time)
            and result.hits.value.count_of(hit) != @bank.accepted.count_of(hit) {
          result.has_blind_spans or listed_at(result.vetoed_sensors, index).has(hit.sensor)
        }
      }
    }

    check_covered(@bank, windows)
    @bank.gather(windows)
  }

  fn blind_in(edit self, _index: Int, windows: [Span]) -> List<List<SensorId>> {
    // Every sensor that lost a hit in a window is named.
    claim result.size == windows.size and every index, window in windows {
      every hit: Hit {
        if window.has(hit.time) and (old @bank).lost_count(hit) > 0 {
          result[index].has(hit.sensor)
        }
      }
    }

    check_covered(@bank, windows)
    @bank.blind_in(windows)
  }

  fn unreported(self, _index: Int) -> List<BlindSpan> {
    reports_of(@bank.unreported(), @bank.unreported_vetoes())
  }

  fn tallies(self, _index: Int) -> List<Tally> { @bank.tallies() }
}

// No proof follows a horizon from one thread to another. If a bug there let hits go too soon, an
// event would lack them and still be called complete.
fn check_covered(bank: Bank, windows: [Span]) {
  if not bank.covers(windows) {
    panic("a window's hits have all been read, and none released")
  }
}

fn run_reader<E>(
  setup: Setup,
  wakers: Wakers,
  share: Share,
  read: fn(edit List<Hit>) -> Time? fails E,
  on_blind: fn(BlindSpan) fails E,
) fails E | BadInput | tasks.CancelReason {
  var batch = List<Hit>(), until = 0, summary_due = 0, clearance: Clearance? = none
  var loans = Loans(), room: Int = setup.ring_size
  while until < end_of_time {
    since = until
    batch.clear()
    check_running()
    until = if read(edit batch) is some(time) { Int(time) } else { end_of_time }

    // A cancel may have cut the read short. After any other stop, the bank refuses the batch.
    if tasks.cancel_reason() is some(reason) { fail reason }

    // All the readers compete for the meeting's lock, so each gets clearance only once in a
    // sixteenth of the lead, and just before it would be too far ahead.
    cleared =
      clearance else wait_for_clearance(wakers, share.reader, since - setup.max_lead_ns, edit loans)
    if clearance is none {
      summary_due =
        min(since + setup.max_lead_ns / 16, min(cleared.slowest, since) + setup.max_lead_ns + 1)
      clearance = cleared
    }

    // The source may have paused since that clearance, and an old horizon mustn't cost a hit.
    horizon = if batch.size <= room { cleared.horizon } else { Meeting.horizon() }
    stored = Banks.store(share.reader, horizon, batch, until, summary_due)
    room = stored.room
    if stored.summary is some(summary) {
      loans.add(summary.hits, until)
      Meeting.post(share.reader, summary, stored.is_filling)
    }

    if stored.summary is not none or until >= summary_due { clearance = none }
    report_blind(share.reader, reports_of(stored.ended, stored.ended_vetoes), on_blind)
  }

  // Other sources may go on for much longer, so this reader keeps following the horizon.
  var slowest = 0
  while slowest < end_of_time {
    cleared = wait_for_clearance(wakers, share.reader, slowest + 1, edit loans)
    stored = Banks.store(share.reader, cleared.horizon, [], until, until)
    report_blind(share.reader, reports_of(stored.ended, stored.ended_vetoes), on_blind)
    slowest = cleared.slowest
  }
}

// Puts each sensor's vetoes among its blind spans, in time order.
fn reports_of(take blind: List<BlindSpan>, vetoes: [BlindSpan]) -> List<BlindSpan> {
  claim is_permutation(result, blind + vetoes)

  if vetoes.is_empty() { return blind }
  (blind + vetoes).sorted_by(run => run.span.first)
}

// Reports every span, even after a cancel or a failure, since there's no other record of it.
fn report_blind<E>(reader: Int, spans: [BlindSpan], on_blind: fn(BlindSpan) fails E) fails E {
  for index, span in spans {
    as_cleanup(() => on_blind(span)) catch first_failure {
      stop_run(reader)
      for later in spans[index + 1..] {
        as_cleanup(() => on_blind(later)) catch _ {}
      }

      fail first_failure
    }
  }
}

// Hands in the fragments that a reader is asked for, until every trigger and builder has reached
// `time`.
fn wait_for_clearance(wakers: Wakers, reader: Int, time: Int, edit loans: Loans) -> Clearance {
  loop {
    match wait_for(wakers.readers, () => Meeting.order_for(reader, time)) {
      :go_on(clearance) => {
        loans.end_old(clearance.horizon)
        return clearance
      }
      :copy_out(requests) => {
        for request in requests {
          check_running()
          fragment = Banks.gather(reader, request.spans)
          loans.add(fragment.hits, request.spans[request.spans.size - 1].last)
          Meeting.hand_in(reader, request.job, fragment)
        }
      }
    }
  }
}

fn run_trigger(setup: Setup, wakers: Wakers, index: Int) {
  // A rule's windows go through its own prescale, and it pins just what that selects.
  claim before Prescaler.select(used, windows) {
    used.prescale == setup.triggers[index].prescale and last Trigger.search returned windows
  }

  claim before Meeting.report(trigger, spans, _) {
    trigger == index and last Prescaler.select returned spans
  }

  rule = setup.triggers[index]
  var finder = Trigger(rule, setup.sensors), selector = Prescaler(rule.prescale), searched = 0
  var backlog = Backlog(rule.min_charge, setup.readers)
  while searched < end_of_time {
    if not wakers.triggers.wait_until(nap, () => Meeting.is_search_due(searched)) {
      for reader in 0..setup.readers {
        if Banks.fetch_summary(reader) is some(summary) { Meeting.post(reader, summary, true) }
      }
    }

    backlog.add(wait_for(wakers.triggers, () => Meeting.collect(index, searched)))
    while backlog.next() is some(stretch) {
      check_running()
      searched = stretch.until
      for summary in take stretch.summaries { finder.add(summary) }
      kept = selector.select(finder.search(searched))

      // This comes first, so that no event is delivered before its candidates are in the account.
      Plans.set_tally(index, selector.tally)
      Meeting.report(index, kept, searched)
    }
  }
}

fn run_builder<E>(wakers: Wakers, on_event: fn(take Event) fails E) fails E | tasks.CancelReason {
  var assembler = Assembler()
  loop {
    _ = wakers.builders.wait_until(nap, () => Meeting.is_job_due())
    check_running()
    match Meeting.assign() {
      :build(jobs) => build(jobs, edit assembler, on_event)
      :sleep => _ = wakers.builders.wait_until(forever, () => is_stopped() or Meeting.can_get_up())
      :all_done => return
    }
  }
}

fn build<E>(take jobs: List<Job>, edit assembler: Assembler, on_event: fn(take Event) fails E)
    fails E | tasks.CancelReason {
  var gathered = List<Gathered>(), numbers = List<Int>()
  for job in take jobs {
    for window in job.windows { numbers.push(window.number) }
    gathered.push(gather(job))
  }

  // The rings can move on while the events are sorted and delivered.
  Meeting.unpin(numbers)
  for part in take gathered {
    assembler.deliver(part, event => {
      check_running()
      on_event(event)
    })
  }
}

fn gather(job: Job) -> Gathered {
  spec all_spans = job.windows.map(window => window.span)

  // Each reader's hits are added once, and each event names every blind or vetoed sensor that a
  // reader gave.
  claim result.is_for(job.windows) and result.parts.size == job.fragments.size
  claim every reader, part in result.parts { is_part_from(reader, part, job, result) }
  claim before Banks.gather(_, windows) { windows == all_spans }
  claim before Banks.blind_in(_, windows) { windows == all_spans }
  claim every Banks.blind_in(_, _) returned sensors { result.names(sensors) }

  spans = job.spans()
  var gathered = Gathered(job.windows)
  for reader, handed_in in job.fragments {
    invariant gathered.is_for(job.windows) and gathered.parts.size == reader

    fragment = handed_in else Banks.gather(reader, spans)

    // This is asked last, since a blind span may have grown since the hits were copied.
    blind_sensors: List<List<SensorId>> = if fragment.has_blind_spans {
      Banks.blind_in(reader, spans)
    } else {
      []
    }

    gathered.add(fragment, blind_sensors)
  }

  gathered
}

// The hits are those that a reader handed in, or else were copied from its rings.
spec fn is_part_from(reader: Int, part: Frozen<List<Hit>>, job: Job, gathered: Gathered) -> Bool {
  if job.fragments[reader] is some(handed_in) {
    is_part_of(reader, part, handed_in, gathered)
  } else {
    any Banks.gather(asked, _) returned copied {
      asked == reader and is_part_of(reader, part, copied, gathered)
    }
  }
}

// They are a fragment's hits, its vetoed sensors are listed, and if its reader had blind spans, it
// was asked about them.
spec fn is_part_of(
  reader: Int,
  part: Frozen<List<Hit>>,
  fragment: Fragment,
  gathered: Gathered,
) -> Bool {
  part == fragment.hits
    and gathered.lists_vetoed(fragment.vetoed_sensors)
    and (not fragment.has_blind_spans or Banks.blind_in(index: reader) returned _)
}

fn wait_for<T: Owned>(waker: tasks.Notify, pick: nonblocking fn() -> T?) -> T {
  next = waker.wait_for_item(() => {
    if is_stopped() { fail tasks.CancelReason.by_sibling }
    pick()
  })

  :ok(value) = take next else {
    fail tasks.cancel_reason() else panic("only a cancel ends the wait early")
  }

  value
}

fn stop_run(thread: Int) {
  Plans.stop(thread)
  for reader in 0..Plans.setup().readers { Banks.close(reader) }
}

fn is_stopped() -> Bool { Plans.stopper() is not none }

// Fails if this thread has been canceled, or another has stopped the run.
fn check_running() fails tasks.CancelReason {
  stopping.check()
  if is_stopped() { fail :by_sibling }
}
