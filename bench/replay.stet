// Times the readout alone, by replaying a stretch of hits that was simulated beforehand. The
// telescope has 900 sensors at 60 kHz each, and three readers.
//
// The digest that it prints sums up every event, so that two builds can be compared.
import cores
import readout { Event, Hit, Position, Readout, Setup, Share, Span, Time }
import readout/simulator { Glow, Sea, Source }
import /support/telescope { bright_pair, strict }

const usage = "usage: replay mixed|by_sensor BATCH_MICROSECONDS MILLISECONDS BURST_HZ [veto|glow] (a batch divides 50 ms)"

const stretch_ns = 50_000_000
const readers = 3

// Whether the setup has a veto, and whether six sensors also glow at 10 MHz all the time.
type Extra = plain | veto | glow

// How a batch's hits are arranged: in time order, as they come off a cable, or sensor by sensor.
type Order = mixed | by_sensor

// Returns one reader's batches for the whole stretch.
fn record(sea: Sea, sensors: [Position], reader: Int, order: Order) -> List<List<Hit>> {
  (first, end) = (sensors.size * reader / readers, sensors.size * (reader + 1) / readers)
  var source = Source(sea, sensors, Share { reader, first: u32(first), end: u32(end) })
  var batch = List<Hit>()
  List.filled_by(sea.duration_ns / sea.batch_ns, _ => {
    batch.clear()
    _ = source.read(edit batch)
    if order is :mixed { batch.sort_by_int(hit => hit.time) }
    copy batch[..]
  })
}

type Replay { reader: Int, played: Int = 0 }

fn Replay.read(
  edit self,
  batches: [List<Hit>],
  batch_ns: Int,
  duration_ns: Int,
  edit batch: List<Hit>,
) -> Time? {
  shift = @played / batches.size * stretch_ns
  for hit in batches[@played % batches.size] { batch.push(Hit { ..hit, time: hit.time + shift }) }
  @played += 1
  if @played * batch_ns < duration_ns { @played * batch_ns } else { none }
}

fn digest_of(event: Event) -> Int {
  var digest = event.window.first ^ (event.window.last *% 31) ^ event.triggers.sum()
  for index, hit in event.hits {
    digest = digest +% (hit.time ^ Int(hit.sensor) ^ index) +% Int(hit.charge)
  }

  digest *% (event.number + 1)
}

type Counts { events: Int = 0, incomplete: Int = 0, digest: Int = 0 }

fn Counts.add(edit self, is_complete: Bool, digest: Int) {
  @events += 1
  @incomplete += Int(not is_complete)
  @digest = @digest +% digest
}

fn Counts.summary(self) -> Text {
  "{@events.with_commas()} events ({@incomplete} incomplete), digest {@digest}"
}

locked port Built = Counts { add, summary }

fn main() -> u8 {
  args = Env.args()
  numbers = args.filter_map(arg => arg.to_int()).filter(n => 0 <= n <= 1_000_000)
  if not (4 <= args.size <= 5)
      or numbers.size != 3
      or numbers[0] == 0
      or stretch_ns % (numbers[0] * 1000) != 0 {
    Log.line(usage)
    return 2
  }

  order = Order.from_name(args[0].utf8_lossy()) else {
    Log.line(usage)
    return 2
  }

  extra = Extra.from_name(if args.size == 5 { args[4].utf8_lossy() } else { "plain" }) else {
    Log.line(usage)
    return 2
  }

  (batch_ns, duration_ns) = (numbers[0] * 1000, numbers[1] * 1_000_000)
  glows = List.filled_by(if extra is :glow { 6 } else { 0 }, index => Glow {
    sensor: u32(10 + index),
    extra_hz: 10_000_000,
    span: Span { first: 0, last: stretch_ns },
  })

  sea = Sea { duration_ns: stretch_ns, burst_hz: numbers[2], batch_ns, glows }
  sensors = telescope.sensors()
  tapes = List.filled_by(readers, reader => record(sea, sensors, reader, order))

  veto = if extra is :plain { none } else { telescope.veto }
  setup = Setup { sensors, triggers: [strict, bright_pair], ring_size: 1024, readers, veto }
  start = Clock.monotonic()
  with Built = Counts {}, readout.Running = Readout(setup) {
    cores.each(
      setup.thread_count(),
      _ => readout.work(
        share => Replay { reader: share.reader },
        (edit source, edit batch) => {
          source.read(tapes[source.reader], batch_ns, duration_ns, edit batch)
        },
        event => Built.add(event.is_complete(), digest_of(event)),
        _ => {},
      ),
    )

    seconds = (Clock.monotonic() - start).float_seconds()
    account = readout.account()
    hits = account.stored() + account.lost() + account.vetoed()
    Console.print(
      "{hits.with_commas()} hits ({account.lost()} lost, {account.vetoed()} vetoed), {Built.summary()}"
    )
    Console.print(
      "{seconds.to_fixed(3)} s, {(F64(hits) / seconds / 1e6).to_fixed(0)} million hits/s"
    )
  }

  0
}
