// Reads out 50 ms of a small simulated telescope, first with roomy rings and then with tight ones.
import cores
import readout { Account, Event, Readout, Rule, Setup }
import readout/simulator { Sea, Source }

const sea = Sea { duration_ns: 50_000_000, batch_ns: 500_000 }

// Four sensors close together, such as a burst beside one string lights up.
const cluster = Rule {
  min_sensors: 4,
  radius: 50.0,
  within_ns: 300,
  min_charge: 2,
  before_ns: 500,
  after_ns: 500,
}

// Very bright light on two sensors that are next to each other.
const bright_pair = Rule { ..cluster, min_sensors: 2, radius: 20.0, min_charge: 6 }

fn print_event(event: Event) {
  blind = event.blind_sensors.size.with_noun("sensor", "sensors")
  state = if event.is_complete() { "complete" } else { "INCOMPLETE ({blind} blind)" }
  length = event.window.last - event.window.first + 1
  Console.print(
    "  event {event.number} at {event.window.first.with_commas()} ns: {event.hits.size} hits in "
      + "{length} ns, triggers {event.triggers}, {state}"
  )
}

fn print_account(account: Account) {
  blind_ns = account.sensors.sum(tally => tally.blind_ns)
  percent = 100.0 * F64(blind_ns) / F64(account.sensors.size * sea.duration_ns)
  Console.print(
    "  {account.stored().with_commas()} hits stored and {account.lost().with_commas()} lost. "
      + "The average sensor was blind for {percent.to_fixed(3)}% of the time."
  )
}

fn read_out(ring_size: Size) {
  sensors = simulator.strings(4, 25)
  Console.print("With rings of {ring_size} hits:")
  setup = Setup { sensors, triggers: [cluster, bright_pair], ring_size, readers: 2, max_lead_ns: 0 }
  with readout.Running = Readout(setup) {
    cores.each(setup.thread_count(), _ => {
      readout.work(share => Source(sea, setup.sensors, share), Source.read, print_event, _ => {})
    })

    print_account(readout.account())
  }
}

fn main() {
  read_out(1024)
  read_out(26)
}
