# readout
An event builder for a deep-sea telescope, as a Stet package. Its sensors mostly see background light, and only the rare bursts are worth keeping.

- **Readers** put each sensor's hits in a fixed ring, and send just the bright ones to the triggers.
- **Triggers** look for nearby sensors that fire together, and pin a window of time around them. Windows that overlap merge.
- **Builders** gather each merged window's fragments from all the rings into one event. A reader copies its own fragment for them, unless its source is holding it up.

A hit is released once every trigger has passed it and no window needs it. A hit that meets a full ring is lost: it's counted, it's reported in a span of blind time, and any event that it belonged to is marked incomplete.

## Using it
Add the package with `stet add DIR deep/readout`, and put `may use tasks` under its entry in package.stet.

```stet
import cores
import deep/readout { Readout, Rule, Setup }
import deep/readout/simulator { Sea, Source }

fn main() {
  sea = Sea { duration_ns: 20_000_000 }
  setup = Setup {
    sensors: simulator.strings(4, 25),
    triggers: [Rule { min_sensors: 4, radius: 50.0, within_ns: 300, min_charge: 2, after_ns: 500 }],
    ring_size: 1024,
    readers: 2,
  }

  with readout.Running = Readout(setup) {
    cores.each(setup.thread_count(), _ => {
      readout.work(
        share => Source(sea, setup.sensors, share),
        Source.read,
        event => Console.print("{event.hits.size} hits, complete: {event.is_complete()}"),
        blind => Console.print("sensor {blind.sensor} lost {blind.lost} hits"),
      )
    })

    Console.print("{readout.account().lost()} hits were lost")
  }
}
```

Your program starts the threads, and has to start all `setup.thread_count()` of them, or the run can't end. `cores.each` starts at most 256. Each takes one role. The four functions run on those threads, so keep what they share behind a `locked port`, as bench/main.stet does.

| `work`'s argument | What it does |
|-|-|
| `open(share)` | Returns one reader's source, of any type, for the sensors `share.first..share.end`. |
| `read(edit source, edit batch)` | Pushes the next hits, with each sensor's in time order. It returns the time that the batch ends just before, or none after the last. A quiet source still has to return empty batches, so that time moves on. |
| `on_event(event)` | Gets each event: its number, window, triggers, hits and blind sensors. With one builder they come in order. |
| `on_blind(span)` | Gets each unbroken run of hits that a sensor lost. |

`readout.account()` has each sensor's stored and lost hits, its blind time and its ring's peak. You can call it during a run too. A batch that breaks the rules above fails the run with a `BadInput`.

**Sizing the rings.** A reader never waits for room. It only waits while it's more than `max_lead_ns` (10 ms by default) ahead of the slowest trigger or builder. So nothing is lost if a ring can hold its sensor's hits for that lead, plus one batch, plus a rule's `within_ns` and `before_ns`, plus the longest event. With a longer lead than the rings can hold, a slow builder costs hits instead of holding up the source. The triggers and builders work in strides, so such rings need room for a couple of batches and a few milliseconds even if nothing is slow.

The demo reads out one sea with roomy rings and then with tight ones:

    stet build demo/main.stet -o tmp/demo
    tmp/demo

## Speed
    stet build bench/replay.stet -o tmp/replay
    tmp/replay mixed 100 10000 10000
    tmp/replay by_sensor 1000 10000 10000

Those replay 10 s of 900 sensors at 60 kHz with 10,000 bursts a second, which is 545 million hits and 94,800 events. The first has batches of 100 µs in time order, and the second has batches of 1 ms that go sensor by sensor. On four shared cores they take 1.1 to 1.8 s and 0.8 to 1.6 s, as the machine's load varies, and about half of a reader's time goes on the replay itself. They need 11 to 15 MB besides the recording, of which the rings are 3.7 MB.

    stet build bench/main.stet -o tmp/bench
    tmp/bench 5000 3 100

That simulates 5 s as it goes, with 3 readers and 100 bursts a second, in about 0.6 s and 10 MB. It also keeps up with real time at 100,000 bursts a second.

Any valid input gives the right events, but the readout is fastest, by a factor of two or so, if:
- Each batch is in time order, or goes sensor by sensor in rising order.
- Charges are below 256, and the lead, a batch and an event add up to less than 16 ms. A hit then takes 4 bytes in its ring, and otherwise 12.

A lead of several batches lets the threads work at the same time.

## What's proved
These are about two of the parts that hold the state, one call at a time.

**The board of windows** (stages/board.stet):
- The time before which it lets hits go is never later than what any trigger has reported as passed, or than the start of any pinned window that hasn't been gathered.
- A pinned window stays pinned, whole, until a builder says that it has gathered the merged window that contains it.
- Each window that it hands out to be gathered begins after the one before it ended, and contains every pinned window that overlaps it. That no trigger pins time that has already been passed is checked on every call.

**A sensor's record of losses** (stages/losses.stet), as long as its hits come in time order:
- Each lost hit that it's given is counted, and its time is in a blind span.
- A release keeps all the blind time from the time that it's given on, and hands over each blind span that it doesn't keep.
- It says that the sensor was blind in a window exactly when one of its blind spans touches it.

New rings are also proved to be empty.

## What's only tested
- The rings (stages/rings.stet): that a hit is stored whole if there's room and is recorded as lost if not, that a release frees exactly the hits from before its time, and that gathering finds each stored hit in a window once. Those are `tested` claims, as is the sorting of hits.
- The quick loops that check and store a batch (stages/batches.stet). They're compared with a plain check and a push of each hit, on generated batches both good and bad.
- The threads, and the code that joins the proved parts into events and an account. Whole runs are compared with a slow, plain readout, on generated input and in simulated orders of the threads. test/full_size.stet checks 27 million hits on real threads, with both orders of batch and both sizes of hit.
- That a run ends, that background is released in time, that a slow source doesn't hold back a finished event, and that a failure or a cancel stops every thread.
- Which hits fire a trigger, and that a merged window is no longer than its parts.
- The checks on a batch, the totals of blind time, each blind span's count, and the simulator.

Indexes and sums that aren't proved safe are checked at run time.
