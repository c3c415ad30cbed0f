// Times a readout of 900 sensors at 60 kHz each, which is about the size of the ANTARES telescope.
//
// The arguments are the simulated milliseconds, the readers, and the bursts in a second.
import cores
import readout { Readout, Setup }
import readout/simulator { Sea, Source }
import /support/telescope { bright_pair, strict }

type Counts { events: Int = 0, incomplete: Int = 0 }

fn Counts.add(edit self, is_complete: Bool) {
  @events += 1
  @incomplete += Int(not is_complete)
}

fn Counts.summary(self) -> Text { "{@events} events ({@incomplete} incomplete)" }

locked port Built = Counts { add, summary }

fn main() -> u8 {
  numbers = Env.args().filter_map(arg => arg.to_int()).filter(n => 1 <= n <= 1_000_000)
  if Env.args().size != 3 or numbers.size != 3 or numbers[1] > 250 {
    Log.line(
      "usage: bench MILLISECONDS READERS BURST_HZ, each from 1 to 1000000, with at most 250 readers"
    )
    return 2
  }

  sea = Sea { duration_ns: numbers[0] * 1_000_000, burst_hz: numbers[2] }
  sensors = telescope.sensors()
  setup = Setup { sensors, triggers: [strict, bright_pair], ring_size: 1024, readers: numbers[1] }
  start = Clock.monotonic()
  with Built = Counts {}, readout.Running = Readout(setup) {
    cores.each(
      setup.thread_count(),
      _ => readout.work(
        share => Source(sea, setup.sensors, share),
        Source.read,
        event => Built.add(event.is_complete()),
        _ => {},
      ),
    )

    seconds = (Clock.monotonic() - start).float_seconds()
    account = readout.account()
    hits = account.stored() + account.lost()
    Console.print("{hits.with_commas()} hits ({account.lost()} lost), {Built.summary()}")
    Console.print(
      "{seconds.to_fixed(2)} s, {(F64(hits) / seconds / 1e6).to_fixed(0)} million hits/s"
    )
  }

  0
}
