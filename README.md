# readout
An event builder for a deep-sea telescope, as a Stet package. Its sensors mostly see background light, and only the rare bursts are worth keeping.

- **Readers** put each sensor's hits in a fixed ring, and send just the bright ones to the triggers.
- **Triggers** look for nearby sensors that fire together, and pin a window of time around them. Windows that overlap merge.
- **Builders** gather each merged window from all the rings into one event.

A hit is released once every trigger has passed it and no window needs it. A hit that meets a full ring is lost: it's counted, it's reported in a span of blind time, and any event that it belonged to is marked incomplete.

## Using it
Add the package with `stet add DIR deep/readout`, and put `may use tasks` under its entry in package.stet.

```stet
import cores
import deep/readout { Readout, Rule, Setup }
import deep/readout/simulator { Sea, Source }

fn main() {
  sea = Sea { duration_ns: 20_000_000 }
  setup = Setup {
    sensors: simulator.strings(4, 25),
    triggers: [Rule { min_sensors: 4, radius: 50.0, within_ns: 300, min_charge: 2, after_ns: 500 }],
    ring_size: 1024,
    readers: 2,
  }

  with readout.Running = Readout(setup) {
    cores.each(setup.thread_count(), _ => {
      readout.work(
        share => Source(sea, setup.sensors, share),
        Source.read,
        event => Console.print("{event.hits.size} hits, complete: {event.is_complete()}"),
        blind => Console.print("sensor {blind.sensor} lost {blind.lost} hits"),
      )
    })

    Console.print("{readout.account().lost()} hits were lost")
  }
}
```

Your program starts the threads, and has to start all `setup.thread_count()` of them, or the run can't end. `cores.each` starts at most 256. Each takes one role. The four functions run on those threads, so keep what they share behind a `locked port`, as bench/main.stet does.

| `work`'s argument | What it does |
|-|-|
| `open(share)` | Returns one reader's source, of any type, for the sensors `share.first..share.end`. |
| `read(edit source, edit batch)` | Pushes the next hits, with each sensor's in time order. It returns the time that the batch ends just before, or none after the last. A quiet source still has to return empty batches, so that time moves on. |
| `on_event(event)` | Gets each event: its number, window, triggers, hits and blind sensors. With one builder they come in order. |
| `on_blind(span)` | Gets each unbroken run of hits that a sensor lost. |

`readout.account()` has each sensor's stored and lost hits, its blind time and its ring's peak. You can call it during a run too. A batch that breaks the rules above fails the run with a `BadInput`.

**Sizing the rings.** A reader never waits for room. It only waits while it's more than `max_lead_ns` (10 ms by default) ahead of the slowest trigger or builder. So nothing is lost if a ring can hold its sensor's hits for that lead, plus one batch, plus a rule's `within_ns` and `before_ns`, plus the longest event. With a longer lead than the rings can hold, a slow builder costs hits instead of holding up the source.

The demo reads out one sea with roomy rings and then with tight ones:

    stet build demo/main.stet -o tmp/demo
    tmp/demo

## Speed
    stet build bench/main.stet -o tmp/bench
    tmp/bench 5000 3 100

That simulates 5 s of 900 sensors at 60 kHz, which is 270 million hits, with 3 readers and 100 bursts a second. On four shared cores it takes 1 to 1.6 s, including the simulation, and about 20 MB. It keeps up with real time at 10,000 bursts a second, but not at 100,000. Every batch visits all of its reader's rings, so make batches long enough to have many hits for each sensor.

## What's proved
These are about the two parts that hold the state, one call at a time.

**The board of windows** (stages/board.stet):
- The time before which it lets hits go is never later than what any trigger has reported as passed, or than the start of any pinned window that hasn't been gathered.
- A pinned window stays pinned, whole, until a builder says that it has gathered the merged window that contains it.
- Each window that goes to a builder begins after the one before it ended, and contains every pinned window that overlaps it. That no trigger pins time that has already been passed is checked on every call.

**A ring** (stages/ring.stet), as long as its hits come in time order, which a reader checks for every batch:
- A hit is stored if there's room. Otherwise it's counted as lost, and its time is in a blind span. No stored hit is overwritten.
- A release frees exactly the hits from before the time that it's given. It keeps all the blind time from then on, and hands over each blind span that it doesn't keep.
- Gathering a window copies exactly the stored hits in it, each once, apart from any that the caller asks to skip. A ring says that it was blind in a window exactly when one of its blind spans touches it.

## What's only tested
- The threads, and the code that joins the proved parts into events and an account. Whole runs are compared with a slow, plain readout, on generated input and in simulated orders of the threads. test/full_size.stet checks 27 million hits on real threads.
- That a run ends, that background is released in time, and that a failure or a cancel stops every thread.
- Which hits fire a trigger, and that a merged window is no longer than its parts.
- The checks on a batch, the totals of blind time, each blind span's count, and the simulator.

Indexes and sums that aren't proved safe are checked at run time.
