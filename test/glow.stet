// Reads out one second of 900 sensors on real threads, while six of them glow at 10 MHz. Then it
// replays the sea on one thread, to check the vetoes, the events and the account.
import cores
import readout { Account, BlindSpan, Event, Hit, Readout, Rule, SensorId, Setup, Share, Span, Veto }
import readout/simulator { Glow, Sea, Source }

const second = 1_000_000_000
const glowing: List<SensorId> = [10, 11, 12, 13, 14, 15]
const veto = Veto { slice_ns: 1_000_000, limit: 250, quiet: 125 }

const sea = Sea {
  duration_ns: second,
  glows: glowing.map(sensor => Glow {
    sensor,
    extra_hz: 10_000_000,
    span: Span { first: 0, last: second - 1 },
  }),
}

const cluster = Rule {
  min_sensors: 4,
  radius: 50.0,
  within_ns: 300,
  min_charge: 2,
  before_ns: 1000,
  after_ns: 1000,
}

type Output { events: List<Event> = [], reports: List<BlindSpan> = [] }

fn Output.add_event(edit self, take event: Event) { @events.push(event) }

fn Output.add_report(edit self, report: BlindSpan) { @reports.push(report) }

fn Output.all(self) -> Output { self }

locked port Delivered = Output { add_event, add_report, all }

data Outcome { events: List<Event>, reports: List<BlindSpan>, account: Account }
data Broken { rule: Text }

fn check(holds: Bool, rule: Str) {
  if not holds { fail Broken { rule } }
}

fn read_out(setup: Setup, batch_ns: Int = sea.batch_ns, glows: [Glow] = sea.glows) -> Outcome {
  with Delivered = Output {}, readout.Running = Readout(setup) {
    cores.each(setup.thread_count(), _ => {
      readout.work(
        share => Source(Sea { ..sea, batch_ns, glows }, setup.sensors, share),
        Source.read,
        event => Delivered.add_event(event),
        report => Delivered.add_report(report),
      )
    })

    output = Delivered.all()
    reports = output.reports.sorted_by(report => report.sensor)
    Outcome { events: output.events, reports, account: readout.account() }
  }
}

// How many hits each sensor had, the glowing ones' vetoes, and the other hits in each window.
data Truth { counts: List<Int>, vetoes: List<BlindSpan>, hits: List<List<Hit>> }

// A glowing sensor reaches the limit in the first slice, and is first quiet after the sea's end.
fn replay(setup: Setup, windows: [Span]) -> Truth {
  var truth = Truth {
    counts: List.filled(setup.sensors.size, 0),
    vetoes: [],
    hits: windows.map(_ => []),
  }

  var source =
    Source(sea, setup.sensors, Share { reader: 0, first: 0, end: u32(setup.sensors.size) })
  var batch = List<Hit>(), has_more = true
  while has_more {
    batch.clear()
    has_more = source.read(edit batch) is not none
    for hit in batch {
      truth.counts[hit.sensor] += 1
      if truth.counts[hit.sensor] == veto.limit and glowing.has(hit.sensor) {
        span = Span { first: hit.time + 1, last: second + veto.slice_ns - 1 }
        truth.vetoes.push(BlindSpan { sensor: hit.sensor, span, lost: 0, is_veto: true })
      }

      if edit truth.vetoes.get(Int(hit.sensor) - Int(glowing[0])) is some(own)
          and own.span.has(hit.time) {
        own.vetoed += 1
        continue
      }

      index = windows.partition_point(window => window.last < hit.time)
      if index < windows.size and windows[index].first <= hit.time { truth.hits[index].push(hit) }
    }
  }

  for edit hits in truth.hits { hits.sort_by(hit => (hit.time, hit.sensor)) }
  truth
}

fn main() {
  sensors = simulator.strings(36, 25)
  setup = Setup { sensors, triggers: [cluster], ring_size: 1024, readers: 3, veto }
  Outcome { events, reports, account } = read_out(setup)
  truth = replay(setup, events.map(event => event.window))
  check(reports.map(report => report.sensor) == glowing, "just the six are vetoed, once each")
  check(reports == truth.vetoes, "each veto has its time and its hits")
  check(account.lost() == 0 and 90 <= events.size <= 110, "nothing is lost, in about 100 events")
  check(
    events.map(event => event.hits) == truth.hits,
    "events have just the hits that weren't vetoed",
  )
  check(events.all(event => event.vetoed_sensors == glowing), "every event lists the six")
  check(
    account.sensors.map(tally => tally.stored + tally.vetoed) == truth.counts,
    "every hit is counted",
  )
  check(account.vetoed() == reports.sum(report => report.vetoed), "every vetoed hit is reported")

  tight = read_out(Setup { ..setup, ring_size: 40, readers: 70, max_lead_ns: 1_000_000 }, 1_700_000)
  check(tight.account.lost() > 0, "the tight rings are overloaded")
  check(
    tight.reports.filter(report => report.is_veto) == reports,
    "rings, readers and batches don't change a veto",
  )
  check(
    tight.events.map(event => event.window) == events.map(event => event.window),
    "nor do they change the windows",
  )

  // A glow that begins late in a slice reaches the limit only in the next. README.md's size for
  // these rings is the limit for each of four slices.
  late = sea.glows.map(glow => Glow { ..glow, span: Span { ..glow.span, first: 50_984_000 } })
  advised =
    read_out(Setup { ..setup, ring_size: 1000, readers: 2, max_lead_ns: 0 }, 2_000_000, late)
  check(advised.account.vetoed() > 0, "the late glow is vetoed")
  check(advised.account.lost() == 0, "rings of the advised size lose nothing")

  unvetoed = read_out(Setup { ..setup, veto: none })
  check(700 <= unvetoed.events.size <= 900, "with no veto there are about 800 events")
  Console.print(
    "{account.vetoed()} hits vetoed, {events.size} events, {unvetoed.events.size} with no veto"
  )
}
