// Reads out one second of 900 sensors on real threads, with a loose rule beside a strict one. Each
// rule is first run alone with no prescale, which gives its candidates.
import cores
import readout { Event, Readout, Rule, RuleTally, Setup, Span }
import readout/simulator { Sea, Source }

const sea = Sea { duration_ns: 1_000_000_000 }

const strict = Rule {
  min_sensors: 4,
  radius: 50.0,
  within_ns: 300,
  min_charge: 2,
  before_ns: 1000,
  after_ns: 1000,
}

const loose = Rule { ..strict, min_sensors: 2 }

type Output { events: List<Event> = [] }

fn Output.add(edit self, take event: Event) { @events.push(event) }

fn Output.all(self) -> List<Event> { @events }

locked port Delivered = Output { add, all }

data Outcome { events: List<Event>, tallies: List<RuleTally> }
data Broken { rule: Text }

fn check(holds: Bool, rule: Str) {
  if not holds { fail Broken { rule } }
}

fn read_out(setup: Setup, batch_ns: Int = sea.batch_ns) -> Outcome {
  with Delivered = Output {}, readout.Running = Readout(setup) {
    cores.each(setup.thread_count(), _ => {
      readout.work(
        share => Source(Sea { ..sea, batch_ns }, setup.sensors, share),
        Source.read,
        event => Delivered.add(event),
        _ => {},
      )
    })

    Outcome { events: Delivered.all(), tallies: readout.account().triggers }
  }
}

fn covers(outer: Span, inner: Span) -> Bool { outer.has(inner.first) and outer.has(inner.last) }

// Checks that the events are made of just the candidates that each rule should have kept.
fn compare(events: [Event], kept: [List<Event>]) {
  var used = 0
  for number, event in events {
    parts = kept.map(own => own.filter(candidate => covers(event.window, candidate.window)))
    rules = List.filled_by(kept.size, rule => rule).filter(rule => not parts[rule].is_empty())
    check(event.number == number, "events are numbered without gaps")
    check(event.triggers == rules, "an event lists just the rules that kept part of it")

    all = parts.flatten()
    check(
      all.map(part => part.window.first).min() == event.window.first
        and all.map(part => part.window.last).max() == event.window.last,
      "a skipped candidate neither starts an event nor lengthens one",
    )
    check(
      Set.of(event.hits) == Set.of(all.flat_map(part => part.hits)),
      "an event has its parts' hits",
    )
    used += all.size
  }

  check(used == kept.sum(own => own.size), "each kept candidate is whole, in one event")
}

fn main() {
  sensors = simulator.strings(36, 25)
  triggers: List<Rule> = [strict, Rule { ..loose, prescale: 10 }]
  setup = Setup { sensors, triggers, ring_size: 1024, readers: 3 }
  few = read_out(Setup { ..setup, triggers: [strict] }).events
  many = read_out(Setup { ..setup, triggers: [loose] }).events
  check(few.size == 101 and many.size == 1389, "alone, the rules give 101 and 1,389 events")

  both = read_out(setup)
  compare(both.events, [few, many.chunks(10).map(group => group[0])])
  check(
    both.tallies == [RuleTally { found: 101, kept: 101 }, RuleTally { found: 1389, kept: 139 }],
    "the account has each rule's candidates",
  )

  in_step = read_out(Setup { ..setup, readers: 2, max_lead_ns: 0 }, 50_000)
  check(in_step == both, "readers, batches and the lead don't change what's kept")
  Console.print("{both.events.size} events, from {few.size} and {many.size} candidates")
}
