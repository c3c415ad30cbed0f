// Reads out 50 ms of a small simulated telescope, first with roomy rings and then with tight ones.
// Then some of its sensors glow, first without a veto and then with one.
import cores
import readout { Account, BlindSpan, Event, Readout, Rule, Setup, Span, Veto }
import readout/simulator { Glow, Sea, Source }

const sea = Sea { duration_ns: 50_000_000, batch_ns: 500_000 }

// Four sensors close together, such as a burst beside one string lights up.
const cluster = Rule {
  min_sensors: 4,
  radius: 50.0,
  within_ns: 300,
  min_charge: 2,
  before_ns: 500,
  after_ns: 500,
}

// Very bright light on two sensors that are next to each other.
const bright_pair = Rule { ..cluster, min_sensors: 2, radius: 20.0, min_charge: 6 }

fn print_event(event: Event) {
  blind = event.blind_sensors.size.with_noun("sensor", "sensors")
  vetoed = if event.vetoed_sensors.is_empty() { "" } else { ", {event.vetoed_sensors.size} vetoed" }
  state = if event.is_complete() { "complete" } else { "INCOMPLETE ({blind} blind{vetoed})" }
  length = event.window.last - event.window.first + 1
  Console.print(
    "  event {event.number} at {event.window.first.with_commas()} ns: {event.hits.size} hits in "
      + "{length} ns, triggers {event.triggers}, {state}"
  )
}

fn print_if_veto(report: BlindSpan) {
  if not report.is_veto { return }
  Console.print(
    "  sensor {report.sensor} was vetoed from {report.span.first.with_commas()} to "
      + "{report.span.last.with_commas()} ns, with {report.vetoed.with_commas()} hits"
  )
}

fn print_account(account: Account) {
  blind_ns = account.sensors.sum(tally => tally.blind_ns)
  percent = 100.0 * F64(blind_ns) / F64(account.sensors.size * sea.duration_ns)
  Console.print(
    "  {account.stored().with_commas()} hits stored and {account.lost().with_commas()} lost. "
      + "The average sensor was blind for {percent.to_fixed(3)}% of the time."
  )

  if account.vetoed() > 0 {
    Console.print("  {account.vetoed().with_commas()} more were vetoed.")
  }
}

fn read_out(title: Str, ring_size: Size, glows: [Glow] = [], veto: Veto? = none) {
  sensors = simulator.strings(4, 25)
  Console.print(title)
  setup = Setup {
    sensors,
    triggers: [cluster, bright_pair],
    ring_size,
    readers: 2,
    max_lead_ns: 0,
    veto,
  }

  with readout.Running = Readout(setup) {
    cores.each(setup.thread_count(), _ => {
      readout.work(
        share => Source(Sea { ..sea, glows }, setup.sensors, share),
        Source.read,
        print_event,
        print_if_veto,
      )
    })

    print_account(readout.account())
  }
}

fn main() {
  read_out("With rings of 1024 hits:", 1024)
  read_out("With rings of 26 hits:", 26)

  span = Span { first: 5_000_000, last: 15_000_000 }
  glows = List.filled_by(6, index => Glow { sensor: u32(10 + index), extra_hz: 10_000_000, span })
  read_out("With six sensors glowing for 10 ms, and no veto:", 1024, glows)
  veto = Veto { slice_ns: 1_000_000, limit: 250, quiet: 125 }
  read_out("With the same glow, and a veto:", 1024, glows, veto)
}
