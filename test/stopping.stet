// Stops runs on real threads, where code that only computes isn't told of a failure or a deadline.
//
// Other scripts run beside this one, so it measures from the moment that a run is stopped. On an
// idle machine, give it the argument `idle` to check each run's whole time and count of calls too.
import cores
import readout { Event, Hit, Position, Readout, Rule, Setup, Share, Time }
import tasks
import readout/simulator { Sea, Source }
import /support/checks { check }
import /support/telescope { strict }

// When each of the slow calls began, and when one failed.
type Diary { starts: List<MonotonicTime> = [], failed_at: MonotonicTime? = none }

fn Diary.begin(edit self, now: MonotonicTime) { @starts.push(now) }

fn Diary.note_failure(edit self, now: MonotonicTime) { @failed_at = now }

fn Diary.all(self) -> Diary { self }

locked port Calls = Diary { begin, note_failure, all }

data DiskFull {}

fn compute_for(time: Duration) {
  start = Clock.monotonic()
  Calls.begin(start)
  while Clock.monotonic() - start < time {}
}

fn sleep_for(time: Duration) {
  Calls.begin(Clock.monotonic())
  _ = tasks.sleep(time)
}

fn fail_on(number: Int, event: Event) {
  if event.number != number { return }
  Calls.note_failure(Clock.monotonic())
  fail DiskFull {}
}

// A run that has no deadline and isn't canceled has to fail with `DiskFull`. The limits are
// for an idle machine.
data Case {
  name: Text,
  setup: Setup,
  deadline: Duration? = none,
  cancel_after: Duration? = none,
  most_calls: Int,
  longest: Duration,
}

fn stop<S: Owned>(
  case: Case,
  open: concurrent fn(Share) -> S,
  read: concurrent fn(edit S, edit List<Hit>) -> Time?,
  on_event: concurrent fn(take Event) fails DiskFull,
) {
  start = Clock.monotonic()
  var ending = "success"
  with readout.Running = Readout(case.setup) {
    tasks.limit_waits(
      case.deadline else forever,
      () => tasks.cancel_when(
        () => cores.each(
          case.setup.thread_count(),
          _ => readout.work(open, read, on_event, _ => {}),
        ),
        () => { _ = tasks.sleep(case.cancel_after else forever) },
      ),
    ) catch cause {
      ending = "{cause}"
    }
  }

  (end, diary) = (Clock.monotonic(), Calls.all())
  Console.print("{case.name}: {ending} after {end - start} and {diary.starts.size} calls")
  (cause, stopped_at) = if case.deadline is some(deadline) {
    ("{tasks.CancelReason.timed_out}", start + deadline)
  } else if case.cancel_after is some(delay) {
    ("{tasks.CancelReason.by_sibling}", start + delay)
  } else {
    ("{DiskFull {}}", diary.failed_at else end)
  }

  check(ending == cause, "a run fails with the cause that stopped it")
  check(end - stopped_at <= 1s, "a run fails within a second of being stopped")
  check(
    diary.starts.count(at => at > stopped_at) <= case.setup.thread_count(),
    "only a call that was about to begin does so after a run has stopped",
  )

  if Env.args().any(arg => arg.utf8_lossy() == "idle") {
    check(diary.starts.size <= case.most_calls and end - start <= case.longest, "it stops soon")
  }
}

// Each hit is an event.
fn lone_sensor(builders: Size) -> Setup {
  rule = Rule { min_sensors: 1, radius: 0.0, within_ns: 0 }
  Setup { sensors: simulator.strings(1, 1), triggers: [rule], ring_size: 4096, builders }
}

fn stop_one_batch(case: Case, count: Int, on_event: concurrent fn(take Event) fails DiskFull) {
  stop(
    case,
    _ => count,
    (edit size, edit batch) => {
      for k in 0..size { batch.push(Hit { time: 100 * k, sensor: 0, charge: 1 }) }
      none
    },
    on_event,
  )
}

fn stop_sea(case: Case, sea: Sea, on_event: concurrent fn(take Event) fails DiskFull) {
  stop(case, share => Source(sea, case.setup.sensors, share), Source.read, on_event)
}

fn stop_builders() {
  failing = Case { name: "a failure", setup: lone_sensor(2), most_calls: 6, longest: 500ms }
  for sleeps in [false, true] {
    with Calls = Diary {} {
      stop_one_batch(failing, 3000, event => {
        if sleeps { sleep_for(10ms) } else { compute_for(10ms) }
        fail_on(0, event)
      })
    }
  }

  late = Case { ..failing, name: "a deadline", setup: lone_sensor(1), deadline: 200ms }
  with Calls = Diary {} { stop_one_batch(late, 120, _ => compute_for(50ms)) }

  // By then the builder has all the events, and no other thread is left to tell it.
  for (cancel_after, most_calls) in [(75ms, 2), (125ms, 3), (175ms, 4)] {
    canceled = Case { ..late, name: "a cancel", deadline: none, cancel_after, most_calls }
    with Calls = Diary {} { stop_one_batch(canceled, 120, _ => compute_for(50ms)) }
  }

  setup = Setup { sensors: telescope.sensors(), triggers: [strict], ring_size: 1024, builders: 2 }

  bursts = Case { name: "a failure among many bursts", setup, most_calls: 20, longest: 500ms }
  with Calls = Diary {} {
    stop_sea(bursts, Sea { duration_ns: 1_000_000_000, burst_hz: 100_000 }, event => {
      compute_for(if event.number == 5 { 0ms } else { 10ms })
      fail_on(5, event)
    })
  }
}

// With so long a lead, the reader needn't wait for the other threads for 625 batches.
fn stop_reader() {
  setup = Setup { ..lone_sensor(1), max_lead_ns: 10_000_000_000 }
  case = Case { name: "a failure behind a reader", setup, most_calls: 5, longest: 500ms }
  for _ in 0..10 {
    with Calls = Diary {} {
      stop(
        case,
        _ => 0,
        (edit until, edit batch) => {
          compute_for(10ms)
          batch.push(Hit { time: until, sensor: 0, charge: 1 })
          until += 1_000_000
          if until < 2_000_000_000 { until } else { none }
        },
        event => fail_on(0, event),
      )
    }
  }
}

// A source that has nothing new gives its reader no reason to wait for the other threads.
fn stop_polling_reader() {
  case = Case {
    name: "a failure behind a poll",
    setup: lone_sensor(1),
    most_calls: 5,
    longest: 500ms,
  }

  with Calls = Diary {} {
    stop(
      case,
      _ => 0,
      (edit polls, edit batch) => {
        compute_for(10ms)
        if polls == 0 { batch.push(Hit { time: 0, sensor: 0, charge: 1 }) }
        polls += 1
        if polls < 2000 { 1000 } else { none }
      },
      event => {
        _ = tasks.sleep(25ms)
        fail_on(0, event)
      },
    )
  }
}

const crowd = Rule { min_sensors: 100, radius: 100.0, within_ns: 10_000 }

// The deadline has to come long before the trigger could finish.
fn stop_trigger(name: Str, rule: Rule, sea: Sea, max_lead_ns: Int, deadline: Duration) {
  sensors = telescope.sensors()
  setup = Setup { sensors, triggers: [rule], ring_size: 40_000, max_lead_ns }
  case = Case { name, setup, deadline, most_calls: 0, longest: deadline + 1s }
  with Calls = Diary {} {
    stop_sea(case, sea, _ => {})
  }
}

fn stop_triggers() {
  stop_trigger("a slow rule", crowd, Sea { duration_ns: 5_000_000 }, 10_000_000, 200ms)
  any_charge = Rule { ..strict, min_charge: 0 }
  stop_trigger("a long backlog", any_charge, Sea { duration_ns: 500_000_000 }, 1 << 60, 1s)
}

// A trigger can be busy because each hit is slow, because there are many, or because many fire.
// They can come in one batch, or pile up during a long lead.
fn stop_any_trigger() {
  every_hit = Rule { min_sensors: 1, radius: 0.0, within_ns: 0 }
  for index, rule in [crowd, Rule { ..strict, min_charge: 0 }, every_hit] {
    for batch_ns in [1_000_000, 100_000_000] {
      for max_lead_ns in [0, 1 << 60] {
        name = "rule {index}, batches of {batch_ns} ns and a lead of {max_lead_ns} ns"
        stop_trigger(name, rule, Sea { duration_ns: 400_000_000, batch_ns }, max_lead_ns, 300ms)
      }
    }
  }
}

// All the sensors fire together, and only the first is out of reach. So at the last hit, the
// trigger tries every sensor as the center of a group, and measures its distance to every other.
fn stop_within_one_hit() {
  sensors = List.filled_by(100_000, k => Position { x: F64(min(k, 1)), y: 0.0, z: 0.0 })
  rule = Rule { min_sensors: sensors.size, radius: 0.5, within_ns: 0 }
  setup = Setup { sensors, triggers: [rule], ring_size: 1 }
  with Calls = Diary {} {
    stop(
      Case { name: "one slow hit", setup, deadline: 300ms, most_calls: 0, longest: 1300ms },
      share => share.end,
      (edit end, edit batch) => {
        for sensor in 0..end { batch.push(Hit { time: 0, sensor: u32(sensor), charge: 1 }) }
        none
      },
      _ => {},
    )
  }
}

fn main() {
  stop_builders()
  stop_reader()
  stop_polling_reader()
  stop_triggers()
  stop_any_trigger()
  stop_within_one_hit()
}
