// Reads out one second of 900 sensors on real threads, with a loose rule beside a strict one. Each
// rule is first run alone with no prescale, which gives its candidates.
import readout { Event, Rule, RuleTally, Setup, Span }
import readout/simulator { Sea }
import /support/checks { check }
import /support/seas { read_out }
import /support/telescope { strict }

const sea = Sea { duration_ns: 1_000_000_000 }
const loose = Rule { ..strict, min_sensors: 2 }

fn contains(outer: Span, inner: Span) -> Bool { outer.has(inner.first) and outer.has(inner.last) }

// Checks that the events are made of just the candidates that each rule should have kept.
fn compare(events: [Event], kept: [List<Event>]) {
  var used = 0
  for number, event in events {
    parts = kept.map(own => own.filter(candidate => contains(event.window, candidate.window)))
    rules = List.filled_by(kept.size, rule => rule).filter(rule => not parts[rule].is_empty())
    check(event.number == number, "events are numbered without gaps")
    check(event.triggers == rules, "an event lists just the rules that kept part of it")

    all = parts.flatten()
    check(
      all.map(part => part.window.first).min() == event.window.first
        and all.map(part => part.window.last).max() == event.window.last,
      "a skipped candidate neither starts an event nor lengthens one",
    )
    check(
      Set.of(event.hits) == Set.of(all.flat_map(part => part.hits)),
      "an event has its parts' hits",
    )
    used += all.size
  }

  check(used == kept.sum(own => own.size), "each kept candidate is whole, in one event")
}

fn main() {
  sensors = telescope.sensors()
  triggers: List<Rule> = [strict, Rule { ..loose, prescale: 10 }]
  setup = Setup { sensors, triggers, ring_size: 1024, readers: 3 }
  few = read_out(Setup { ..setup, triggers: [strict] }, sea).events
  many = read_out(Setup { ..setup, triggers: [loose] }, sea).events
  check(few.size == 101 and many.size == 1389, "alone, the rules give 101 and 1,389 events")

  both = read_out(setup, sea)
  compare(both.events, [few, many.chunks(10).map(group => group[0])])
  check(
    both.account.triggers
      == [RuleTally { found: 101, kept: 101 }, RuleTally { found: 1389, kept: 139 }],
    "the account has each rule's candidates",
  )

  in_step = read_out(Setup { ..setup, readers: 2, max_lead_ns: 0 }, Sea { ..sea, batch_ns: 50_000 })
  check(
    in_step.events == both.events and in_step.account.triggers == both.account.triggers,
    "readers, batches and the lead don't change what's kept",
  )
  Console.print("{both.events.size} events, from {few.size} and {many.size} candidates")
}
