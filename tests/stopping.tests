// Runs that fail or are canceled, in simulated time. test/stopping.stet has those on real threads.

import cores
import readout {
  Account, BadInput, BadPosition, BlindSpan, Event, Hit, Nanoseconds, Readout, Rule, Running, Setup,
  Share, Span, Tally, Time, TooManyThreads, Veto, account,
}
import sim
import tasks
import ../stages/plain
import ./harness { Delivered, Output, Replay, ignore, outcome_so_far, run_threads, work }
import ./rules { expect_rules, noise, noise_setup }
import ./samples {
  DiskFull, Few, Mishap, dim_at, glow_setup, hit, small_setup, three_sensors, veto_of,
}

// Its sources never end. Reader 0 has a bright hit on `sensor` in every batch.
fn run_forever<E: Copy>(setup: Setup, sensor: u32, on_event: concurrent fn(Event) fails E)
    fails E | BadPosition | BadInput | TooManyThreads | tasks.CancelReason {
  with Delivered = Output {}, Running = Readout(setup) {
    run_threads(setup.thread_count(), (edit source, edit batch) => {
      _ = tasks.sleep(1ms)
      if source.share.reader == 0 { batch.push(hit(sensor, source.until, 9)) }
      source.until += 100
      source.until
    }, on_event)
  }
}

test "a failure to deliver an event stops every thread, and reaches the caller" {
  simulate(only: [], () => {
    expect run_forever(small_setup(4), 0, _ => fail DiskFull {}) fails DiskFull {}
  })
}

test "bad input stops every thread, and reaches the caller" {
  expect run_forever(small_setup(4), 3, _ => {}) fails :wrong_sensor(_)
}

test "a canceled run fails, so that it can't be taken for a whole one" {
  _ = tasks.within(20ms, () => {
    expect run_forever(small_setup(4), 0, _ => {}) fails tasks.CancelReason(_)
  })
}

// Each sensor has nine hits for its ring of four, and then the run is stopped. Returns the blind
// spans that were reported, and the account.
fn lose_and_stop(
  mishap: Mishap,
  max_lead_ns: Nanoseconds,
  veto: Veto? = none,
) -> (List<BlindSpan>, Account) {
  setup = Setup { ..small_setup(4), builders: 1, max_lead_ns, veto }
  all = List.filled_by(36, k => hit(u32(k % 4), 10 + k / 4, if k == 0 { 9 } else { 1 }))
  with Delivered = Output {}, Running = Readout(setup) {
    _ = tasks.within(20ms, () => {
      expect run_threads(
        setup.thread_count(),
        (edit source, edit batch) => {
          if source.until > 0 {
            _ = tasks.sleep(5ms)
            if mishap is :source_fails { fail DiskFull {} }
            if mishap is :bad_batch { batch.push(hit(0, 0)) }
          }

          _ = source.read(all, 100, edit batch)
          source.until
        },
        on_event: _ => if mishap is :on_event_fails { fail DiskFull {} },
        on_blind: _ => {
          // Saving a span takes a wait, which has to work after a cancel too.
          expect tasks.sleep(100us) is :woke
          if mishap is :on_blind_fails { fail DiskFull {} }
        },
      ) fails _
    })

    (Delivered.all().blind.sorted_by(run => run.sensor), account())
  }
}

test "every lost hit is in a reported span, however a run is stopped" {
  sim.set_max_delay(0ms)
  (mishap, max_lead_ns) = (each(Mishap.all), each(0, 1000))
  (blind, totals) = simulate(only: [], () => lose_and_stop(mishap, max_lead_ns))
  span = Span { first: 14, last: 18 }
  expect totals.lost() == 20
  expect blind == List.filled_by(4, sensor => BlindSpan { sensor: u32(sensor), span, lost: 5 })
}

test "every vetoed hit is in a reported veto, however a run is stopped" {
  sim.set_max_delay(0ms)
  (mishap, max_lead_ns, slice_ns) = (each(Mishap.all), each(0, 1000), each(20, 10_000))
  veto = Veto { slice_ns, limit: 6, quiet: 0 }
  (reports, totals) = simulate(only: [], () => lose_and_stop(mishap, max_lead_ns, veto))
  expect reports.size == 8 and totals.lost() == 8 and totals.vetoed() == 12
  for sensor, tally in totals.sensors {
    blind = BlindSpan { sensor: u32(sensor), span: Span { first: 14, last: 15 }, lost: 2 }
    last = 15 + tally.vetoed_ns
    expect reports[2 * sensor..2 * sensor + 2]
      == [blind, BlindSpan { ..veto_of(16, last, 3), sensor: u32(sensor) }]

    // A long veto is cut short at the end of a batch.
    expect if slice_ns == 20 {
      last == 39
    } else {
      last < 1000 and (last + 1) % (100 + sensor / 2) == 0
    }
  }
}

// It has one sensor, whose every hit is an event.
fn lone_sensor(builders: Size, max_lead_ns: Nanoseconds = 10_000_000) -> Setup {
  rule = Rule { min_sensors: 1, radius: 0.0, within_ns: 0 }
  Setup { sensors: plain.line_of(1), triggers: [rule], ring_size: 4096, builders, max_lead_ns }
}

// A cancel doesn't cut short a call that computes. Real computing takes no simulated time, so it's
// left to test/stopping.stet.
type Effort = computes | waits

fn Effort.spend(self, time: Duration) {
  if self is :waits { _ = tasks.sleep(time) } else { _ = as_cleanup(() => tasks.sleep(time)) }
}

// The hits come in one batch. Each event takes `time` to deliver, and event `bad` then fails.
fn deliver_slowly(setup: Setup, count: Int, effort: Effort, time: Duration, bad: Int? = none) {
  all = List.filled_by(count, k => hit(0, 100 * k))
  run_threads(
    setup.thread_count(),
    (edit source, edit batch) => source.read(all, 100 * count, edit batch),
    on_event: event => {
      effort.spend(time)
      if event.number == bad { fail DiskFull {} }
    },
  )
}

test "the events that are waiting when one fails aren't delivered" {
  sim.set_max_delay(0ms)
  (setup, start) = (lone_sensor(2), Clock.monotonic())
  with Delivered = Output {}, Running = Readout(setup) {
    expect deliver_slowly(setup, 3000, each(Effort.all), 10ms, 0) fails DiskFull {}
    expect Delivered.all().events.size <= 6 and Clock.monotonic() - start <= 500ms
  }
}

test "the events that are waiting at a deadline aren't delivered" {
  sim.set_max_delay(0ms)
  (setup, start) = (lone_sensor(1), Clock.monotonic())
  with Delivered = Output {}, Running = Readout(setup) {
    expect tasks.within(
      200ms,
      () => deliver_slowly(setup, 120, each(Effort.all), 50ms),
    ) fails :timed_out

    numbers = Delivered.all().events.map(event => event.number)
    expect 1 <= numbers.size <= 6 and numbers == List.filled_by(numbers.size, k => k)
    expect account().stored() == 120 and Clock.monotonic() - start <= 500ms
  }
}

data Unplugged { reader: Int }

// Runs two readers, and returns the failures of the four calls of `work`. None reaches `cores.map`,
// so no thread is canceled.
fn failures_of_each_thread(
  read: concurrent fn(edit Replay, edit List<Hit>) -> Time? fails Unplugged,
  on_open: concurrent fn(Share) fails Unplugged = ignore,
) -> List<Unplugged> {
  setup = Setup { ..three_sensors(), readers: 2 }
  with Delivered = Output {}, Running = Readout(setup) {
    endings = cores.map(List.filled(setup.thread_count(), 0), _ => {
      var failure: Unplugged? = none
      work(read, on_open: on_open) catch Unplugged(cause) { failure = cause }
      failure
    })

    expect endings.size == 4 and Delivered.all() == Output {}
    endings.filter_map(ending => ending)
  }
}

test "if a source can't be opened, just its own thread fails, and the others return" {
  failures = simulate(
    only: [],
    () => failures_of_each_thread(
      (edit source, edit _) => {
        _ = tasks.sleep(1ms)
        source.until += 100
        source.until
      },
      on_open: share => if share.reader == 1 { fail Unplugged { reader: 1 } },
    ),
  )

  expect failures == [Unplugged { reader: 1 }]
}

test "a later failure doesn't replace the cause" {
  sim.set_max_delay(0ms)
  first = each(0, 1)
  failures = simulate(only: [], () => failures_of_each_thread((edit source, edit _) => {
    Effort.computes.spend(if source.share.reader == first { 100ms } else { 200ms })
    fail Unplugged { reader: source.share.reader }
  }))

  expect failures == [Unplugged { reader: first }]
}

// When each call of the caller's functions began, and when one of them went wrong.
type Diary { calls: List<(Callback, MonotonicTime)> = [], mishap_at: MonotonicTime? = none }
type Callback = opens | reads | delivers | reports

// Returns how many such calls came before this one.
fn Diary.begin(edit self, callback: Callback, now: MonotonicTime) -> Int {
  @calls.push((callback, now))
  @calls.count(call => call.0 == callback) - 1
}

fn Diary.note_mishap(edit self, now: MonotonicTime) { @mishap_at = now }

fn Diary.all(self) -> Diary { self }

locked port Calls = Diary { begin, note_mishap, all }

table Mishap.callback(self) -> Callback? {
  :bad_batch or :source_fails => :reads
  :on_event_fails             => :delivers
  :on_blind_fails             => :reports
  :cancel                     => none
}

// The mishap comes in the call that has `good_calls` of its kind before it, unless the deadline has
// passed by then. Each kind of call has its own effort.
data Story {
  mishap: Mishap,
  good_calls: Int where 0 <= it <= 5,
  deadline_ms: Int where 0 <= it <= 200,
  efforts: [Effort; 4],
}

// No call ends just at the deadline.
fn Story.deadline(self) -> Duration { 1ms * @deadline_ms + 250us }

// Spends 10 ms on a call, and returns whether it goes wrong.
fn Story.spoils(self, callback: Callback, start: MonotonicTime) -> Bool {
  earlier = Calls.begin(callback, Clock.monotonic())
  @efforts[Int(callback)].spend(10ms)
  now = Clock.monotonic()
  is_due = @mishap.callback() == callback and earlier == @good_calls and now < start + @deadline()
  if is_due { Calls.note_mishap(now) }
  is_due
}

fn Story.play(self, setup: Setup, all: [Hit], start: MonotonicTime) {
  run_threads(
    setup.thread_count(),
    (edit source, edit batch) => {
      if @spoils(:reads, start) {
        if @mishap is :source_fails { fail DiskFull {} }
        batch.push(hit(99, 0))
      }

      source.read(all, 40, edit batch)
    },
    on_event: _ => if @spoils(:delivers, start) { fail DiskFull {} },
    on_blind: _ => if @spoils(:reports, start) { fail DiskFull {} },
    on_open: _ => { _ = @spoils(:opens, start) },
  )
}

// Checks what README.md and NOTES.md say of a run that's stopped.
fn expect_prompt_stop(setup: Setup, all: [Hit], story: Story) {
  with Delivered = Output {}, Calls = Diary {}, Running = Readout(setup) {
    start = Clock.monotonic()
    var cause: Text? = none
    tasks.limit_waits(story.deadline(), () => story.play(setup, all, start)) catch failure {
      cause = match failure {
        BadInput(_) => "bad input"
        else => "{failure}"
      }
    }

    (diary, outcome) = (Calls.all(), outcome_so_far())
    if diary.mishap_at is not none {
      expect cause == if story.mishap is :bad_batch { "bad input" } else { "DiskFull" }
    } else if cause is none {
      expect_rules(setup, all, outcome)
    } else {
      expect cause == "timed_out"
    }

    stopped_at = diary.mishap_at else (start + story.deadline())
    expect diary.calls.all(((callback, at)) => callback is :reports or at <= stopped_at + 2ms)

    expect Set.of(outcome.blind).size == outcome.blind.size
    for sensor, tally in outcome.account.sensors {
      runs = outcome.blind.filter(run => run.sensor == sensor)
      expect runs.sum(run => run.lost) == tally.lost and runs.sum(run => run.vetoed) == tally.vetoed
      expect runs.sum(run => run.span.last + 1 - run.span.first) == tally.blind_ns + tally.vetoed_ns
    }
  }
}

// Its rings lose hits and its sensors are vetoed, so a reader that's stopped has much to report.
fn stormy_setup(readers: Size, builders: Size, max_lead_ns: Nanoseconds) -> Setup {
  veto = Veto { slice_ns: 8, limit: 2, quiet: 1 }
  Setup { ..noise_setup(max_lead_ns), readers, builders, veto }
}

test "whatever stops a run, and whenever, it stops at once and fails with that cause" (
  seed: Int,
  story: Story,
  readers: Few,
  builders: Few,
  is_in_step: Bool,
) {
  sim.set_max_delay(0ms)

  // A bad batch goes unseen while its reader waits for the others, which would blur the time.
  max_lead_ns = if is_in_step and story.mishap is not :bad_batch { 0 } else { 1_000_000 }
  expect_prompt_stop(stormy_setup(readers, builders, max_lead_ns), noise(seed, 90, 4), story)
}

test "a run stops at once while a reader reports, and a later deadline doesn't hide the cause" {
  sim.set_max_delay(0ms)
  mishap = each(Mishap.bad_batch, :source_fails, :on_blind_fails)
  story = Story { mishap, good_calls: 2, deadline_ms: each(55, 200), efforts: [:waits; 4] }
  simulate(
    only: [],
    () => expect_prompt_stop(stormy_setup(2, 1, 1_000_000), noise(3, 90, 4), story),
  )
}

// The first reader's second batch is dropped. Either it's waiting for the other reader when that
// fails, or its read is still going on.
test "a batch that isn't stored when a run stops is in no count, even of a veto" {
  sim.set_max_delay(0ms)
  (max_lead_ns, delay) = each((0, 0ms), (1_000_000, 101ms))
  setup = Setup { ..glow_setup(2), max_lead_ns }
  all = dim_at([10, 20, 30, 40, 50, 80, 90, 120, 500])
  with Delivered = Output {}, Running = Readout(setup) {
    expect run_threads(setup.thread_count(), (edit source, edit batch) => {
      if source.share.reader == 1 {
        _ = tasks.sleep(100ms)
        fail DiskFull {}
      }

      if source.until == 0 { return source.read(all, 70, edit batch) }
      Effort.computes.spend(delay)
      source.read(all, 80, edit batch)
    }) fails DiskFull {}

    expect Delivered.all().blind == [veto_of(41, 69, 1)]
    expect account().sensors[0] == Tally { stored: 4, peak: 4, vetoed: 1, vetoed_ns: 29 }
  }
}

// The failure doesn't reach `cores.each`, so only its bank can tell the first reader of the stop.
test "a batch that's being read when a run stops is dropped, even if no thread is canceled" {
  sim.set_max_delay(0ms)
  setup = Setup { ..three_sensors(), readers: 2 }
  with Delivered = Output {}, Running = Readout(setup) {
    cores.each(setup.thread_count(), _ => {
      work((edit source, edit batch) => {
        if source.share.reader == 1 {
          _ = tasks.sleep(100ms)
          fail DiskFull {}
        }

        if source.until > 0 { _ = tasks.sleep(200ms) }
        source.read(dim_at([10, 80, 500]), 70, edit batch)
      }) catch DiskFull(_) {}
    })

    expect account().stored() == 1
  }
}
