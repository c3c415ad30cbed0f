// Reads out one second of 900 sensors on real threads, while six of them glow at 10 MHz. Then it
// replays the sea on one thread, to check the vetoes, the events and the account.
import readout { BlindSpan, Hit, SensorId, Setup, Span }
import readout/simulator { Glow, Sea }
import /support/checks { check }
import /support/seas { Outcome, each_hit, read_out }
import /support/telescope { strict, veto }

const second = 1_000_000_000
const glowing: List<SensorId> = [10, 11, 12, 13, 14, 15]

const sea = Sea {
  duration_ns: second,
  glows: glowing.map(sensor => Glow {
    sensor,
    extra_hz: 10_000_000,
    span: Span { first: 0, last: second - 1 },
  }),
}

// How many hits each sensor had, the glowing ones' vetoes, and the other hits in each window.
data Truth { counts: List<Int>, vetoes: List<BlindSpan>, hits: List<List<Hit>> }

// A glowing sensor reaches the limit in the first slice, and is first quiet after the sea's end.
fn replay(setup: Setup, windows: [Span]) -> Truth {
  var truth = Truth {
    counts: List.filled(setup.sensors.size, 0),
    vetoes: [],
    hits: windows.map(_ => []),
  }

  each_hit(sea, setup.sensors, hit => {
    truth.counts[hit.sensor] += 1
    if truth.counts[hit.sensor] == veto.limit and glowing.has(hit.sensor) {
      span = Span { first: hit.time + 1, last: second + veto.slice_ns - 1 }
      truth.vetoes.push(BlindSpan { sensor: hit.sensor, span, lost: 0, is_veto: true })
    }

    if edit truth.vetoes.get(Int(hit.sensor) - Int(glowing[0])) is some(own)
        and own.span.has(hit.time) {
      own.vetoed += 1
      return
    }

    index = windows.partition_point(window => window.last < hit.time)
    if index < windows.size and windows[index].first <= hit.time { truth.hits[index].push(hit) }
  })

  for edit hits in truth.hits { hits.sort_by(hit => (hit.time, hit.sensor)) }
  truth
}

fn main() {
  sensors = telescope.sensors()
  setup = Setup { sensors, triggers: [strict], ring_size: 1024, readers: 3, veto }
  Outcome { events, reports, account } = read_out(setup, sea)
  truth = replay(setup, events.map(event => event.window))
  check(reports.map(report => report.sensor) == glowing, "just the six are vetoed, once each")
  check(reports == truth.vetoes, "each veto has its time and its hits")
  check(account.lost() == 0 and 90 <= events.size <= 110, "nothing is lost, in about 100 events")
  check(
    events.map(event => event.hits) == truth.hits,
    "events have just the hits that weren't vetoed",
  )
  check(events.all(event => event.vetoed_sensors == glowing), "every event lists the six")
  check(
    account.sensors.map(tally => tally.stored + tally.vetoed) == truth.counts,
    "every hit is counted",
  )
  check(account.vetoed() == reports.sum(report => report.vetoed), "every vetoed hit is reported")

  tight = read_out(
    Setup { ..setup, ring_size: 40, readers: 70, max_lead_ns: 1_000_000 },
    Sea { ..sea, batch_ns: 1_700_000 },
  )
  check(tight.account.lost() > 0, "the tight rings are overloaded")
  check(
    tight.reports.filter(report => report.is_veto) == reports,
    "rings, readers and batches don't change a veto",
  )
  check(
    tight.events.map(event => event.window) == events.map(event => event.window),
    "nor do they change the windows",
  )

  // A glow that begins late in a slice reaches the limit only in the next. README.md's size for
  // these rings is the limit for each of four slices.
  late = sea.glows.map(glow => Glow { ..glow, span: Span { ..glow.span, first: 50_984_000 } })
  advised = read_out(
    Setup { ..setup, ring_size: 1000, readers: 2, max_lead_ns: 0 },
    Sea { ..sea, batch_ns: 2_000_000, glows: late },
  )
  check(advised.account.vetoed() > 0, "the late glow is vetoed")
  check(advised.account.lost() == 0, "rings of the advised size lose nothing")

  unvetoed = read_out(Setup { ..setup, veto: none }, sea)
  check(700 <= unvetoed.events.size <= 900, "with no veto there are about 800 events")
  Console.print(
    "{account.vetoed()} hits vetoed, {events.size} events, {unvetoed.events.size} with no veto"
  )
}
