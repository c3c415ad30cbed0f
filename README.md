# readout
This Stet package is an event builder for a deep-sea telescope. The telescope's sensors see millions of flashes of light each second, called *hits*, and nearly all of them are background. You give the package the hits and some rules for what's worth keeping, such as four nearby sensors that fire together. It gives you an *event* with all the hits around each such moment, and an account of any that it had to drop. It comes with a simulated sea to try it on.

The work is shared among three kinds of thread:
- **Readers** put each sensor's hits in a ring of fixed size, and send just the bright ones to the triggers.
- **Triggers** each apply one rule, and mark a *window* of time to keep whenever it fires. Windows that overlap merge.
- **Builders** gather each merged window's hits from all the rings into one event.

A hit is released once every trigger has passed it and no window needs it. A hit that meets a full ring is lost. It's counted, it's reported in a *blind span* of its sensor's time, and any event that it belonged to is marked incomplete.

## Running a readout
Make a program with `stet new DIR tool empty`. In its folder, run `stet add PATH deep/readout`, where PATH is this package's folder, and put `may use tasks` under the package's entry in package.stet. Then put this in src/main.stet. It reads out 20 ms of 100 simulated sensors.

```stet
import cores
import deep/readout { Event, Readout, Rule, Setup }
import deep/readout/simulator { Sea, Source }

fn print_event(event: Event) {
  state = if event.is_complete() { "complete" } else { "incomplete" }
  Console.print("event {event.number} at {event.window.first} ns: {event.hits.size} hits, {state}")
}

fn main() {
  // Keep any time when 4 sensors within 50 m have a bright hit within 300 ns.
  rule = Rule { min_sensors: 4, radius: 50.0, within_ns: 300, min_charge: 2, after_ns: 500 }
  setup = Setup { sensors: simulator.strings(4, 25), triggers: [rule], ring_size: 1024, readers: 2 }
  sea = Sea { duration_ns: 20_000_000 }

  with readout.Running = Readout(setup) {
    cores.each(setup.thread_count(), _ => {
      readout.work(
        share => Source(sea, setup.sensors, share),
        Source.read,
        print_event,
        blind => Console.print("sensor {blind.sensor} lost {blind.lost} hits"),
      )
    })

    account = readout.account()
    Console.print("{account.stored()} hits were stored, and {account.lost()} were lost")
  }
}
```

`stet run src/main.stet` prints:

```text
event 0 at 3528989 ns: 42 hits, complete
event 1 at 9084945 ns: 48 hits, complete
event 2 at 12697839 ns: 50 hits, complete
120598 hits were stored, and 0 were lost
```

Your program starts the threads, and has to start all `setup.thread_count()` of them, or the run can't end. `cores.each` starts at most 256. Each thread takes one role, and any more fail with `TooManyThreads`, so a second run or a retry needs a new `Readout`.

You give `work` four functions. They run on those threads, so keep what they share behind a `locked port`, as bench/main.stet does.

| Function | What it does |
|-|-|
| `open(share)` | It returns one reader's source, of any type, for the sensors `share.first..share.end`. |
| `read(edit source, edit batch)` | It pushes the next batch of hits, with each sensor's in time order. It returns the time that the batch ends just before, or none after the last. A quiet source still has to return empty batches, so that time moves on. |
| `on_event(event)` | It gets each event, with its number, window, triggers, hits, blind sensors and vetoed sensors. With one builder they come in order. |
| `on_blind(span)` | It gets each unbroken run of hits that a sensor lost, and each veto, even if the run fails or is canceled. |

A batch that breaks those rules fails the run with a `BadInput`.

`readout.account()` has each sensor's stored, lost and vetoed hits, its blind and vetoed time, and its ring's peak. It also has how many candidates each rule found and kept. You can call it during a run too.

The demo reads out one sea with roomy rings and then with tight ones. Then it makes some sensors glow, without a veto and with one. Run it in this package's folder:

    stet build demo/main.stet -o tmp/demo
    tmp/demo

### Things to allow for
- Blind time is a lower bound. It runs only from the first to the last hit of each run of losses, so a live time that's worked out from it is too high.
- A source that's cut short must fail, rather than end. One that has ended is taken to have no more hits, so later events would lack its sensors and still be called complete.
- A source whose times begin late, as they do if they're since 1970, should first return an empty batch up to its start. Otherwise its rings take about three times the memory.
- A rule's `radius` needs a little margin, since it has no allowance for rounding. Of 59 pairs of neighbors 17.02 m apart on a string, only 43 are within a radius of 17.02.

### Sizing the rings
A reader never waits for room. It only waits while it's more than `max_lead_ns` ahead of the slowest trigger or builder. That *lead* is 10 ms by default. So nothing is lost if a ring can hold its sensor's hits for the lead, plus one batch, plus a rule's `within_ns` and `before_ns`, plus the longest event.

With a longer lead than the rings can hold, a slow builder costs hits instead of holding up the source. The triggers and builders work in strides, so such rings need room for a couple of batches and a few milliseconds even if nothing is slow. Bright hits wait for the triggers outside the rings, and only the lead limits how many, so a slow trigger with a very long lead can fill the memory.

## Stopping a run
A run stops if one of your four functions fails, if a batch is bad, or at a cancel or a deadline, such as `tasks.within` around `cores.each`. The calls in progress finish. Give or take a few milliseconds, no new read or delivery begins, whether your functions compute or wait.

- **The run fails with the cause that stopped it.** Only the thread that met the cause fails, and `work` just returns on the others, so let the failure reach `cores.each`.
- **It fails within a second,** apart from the time in your functions, however busy a trigger is. But storing one batch, building one event and closing the windows that are ready aren't interrupted. An event of 27 million hits added half a second, and one of 108 million added 4 s.
- **Events that hadn't been delivered are dropped.** So is a batch that was read but not yet stored. It's dropped whole, and is in no count.
- **Each blind span and veto is still reported once,** and they add up to the account. An unfinished veto counts as far as the last stored batch.

## Vetoing a sensor that glows
Sea life can raise a sensor's rate a hundredfold, which fills its ring and sets off the triggers. To set such a sensor aside until it calms down, give the setup a veto:

```stet
veto: readout.Veto { slice_ns: 1_000_000, limit: 250, quiet: 125 },
```

Time is cut into slices from 0, and all of a sensor's hits are counted in each. Its veto begins 1 ns after the count reaches `limit`, and ends with the first later slice that has at most `quiet` hits. `slice_ns` has to be from 1 to 2^60, and `0 <= quiet < limit`. As with the setup's other ranges, making one with other values panics, so test values that come from outside first.

- **A vetoed hit** isn't stored or lost, and counts toward no trigger. It still has to obey the rules for batches. `account.vetoed()` is the total.
- **An event** lists in `vetoed_sensors` those whose vetoes touch its window, and is then incomplete. `blind_sensors` is still just for full rings.
- **Each veto** goes to `on_blind` once it's over, with `is_veto` set, its hits in `vetoed`, and a `lost` of 0. After a failure or a cancel, an unfinished one is reported as far as the last batch that was stored.

A veto has two effects that you might not expect:
- **One chance slice can veto a steady sensor,** which then stays vetoed until a slice is quiet. So `quiet` should be above the count in a slice at any steady rate that you want to keep.
- **A veto can run up to two slices past the end of the data,** and the account's vetoed time includes that. To work out live time, cut the reported vetoes off at the run's end.

To simulate a glow, give a `Sea` some `glows`, each a `Glow { sensor, extra_hz, span }`.

### Sizing the rings for a veto
The count starts again in each slice, so a sensor can store about `limit` hits in every one, and it isn't vetoed at all if each stays just under. Give a ring room for that in every slice that it can hold part of:

    held_ns   = max_lead_ns + the longest batch + the largest (within_ns + before_ns) + the longest event
    ring_size = limit * (held_ns / slice_ns, rounded up, + 1)

That includes the usual background, and holds whether a glow begins late in a slice, flickers or stays under the limit. With the veto above and events of a few microseconds, it's 1,000 for batches of 2 ms and a lead of 0, and 3,250 for batches of 1 ms and the default lead. The advice has two limits:
- **The longest event is your estimate.** A rule that fires once gives one of `within_ns + before_ns + after_ns + 1`, but windows that overlap merge. A glow that keeps a rule firing can make an event outlast any ring.
- **It assumes that a sensor has at most one hit in a nanosecond.** Hits that tie with the one that reaches the limit are stored too. If up to k can share a time, put `limit + k - 1` in place of `limit`.

## Keeping one in N of what a rule finds
A loose rule shows what a strict one misses, but gives far more events. To keep a known fraction of them, give it a `prescale`:

```stet
const strict = Rule { min_sensors: 4, radius: 50.0, within_ns: 300, min_charge: 2, before_ns: 1000, after_ns: 1000 }
const loose = Rule { ..strict, min_sensors: 2, prescale: 10 }
```

With `triggers: [strict, loose]` in the setup, the account has their counts in the same order:

```stet
for rule, tally in readout.account().triggers {
  Console.print("rule {rule} found {tally.found} and kept {tally.kept}")
}
```

In one simulated second of 900 sensors (test/prescale.stet), the strict rule keeps all 101 that it finds, and the loose one keeps 139 of 1,389. Some overlap, so there are 228 events.

A *candidate* is what would be one event if its rule were the only one and had no prescale. Each rule keeps its first candidate and every Nth after it, whatever the other rules do. The default is 1, which keeps everything. Making a rule with a prescale below 1 panics, so test a value that comes from outside first, as with `readout.Prescale.of(n)`.

- **A kept candidate** is collected whole, and merges with the other rules' kept ones.
- **A skipped candidate** starts no event and lengthens none. Its hits still count toward every rule, and are in any event whose window has their time.
- **An event's `triggers`** are just the rules that kept a candidate in it. So a prescaled rule may have fired in an event that doesn't list it.
- **A rule's true rate** comes from `found`. `kept` times N can be up to N - 1 too high, since the first is always kept.
- **During a run, or after a failure or a cancel,** the counts go as far as each trigger has searched. So `kept` may include candidates whose events haven't been delivered.

A prescale saves the work of building events, but not that of searching.

## Speed
The first benchmark times the readout on hits that were simulated beforehand:

    stet build bench/replay.stet -o tmp/replay
    tmp/replay mixed 100 10000 10000
    tmp/replay by_sensor 1000 10000 10000

Those replay 10 s of 900 sensors at 60 kHz with 10,000 bursts a second, which is 545 million hits and 94,800 events. The first has batches of 100 µs in time order, and the second has batches of 1 ms that go sensor by sensor. On four shared cores they take 1.1 to 1.8 s and 0.8 to 1.6 s, as the machine's load varies, and about half of a reader's time goes on the replay itself. They need 11 to 15 MB besides the recording, of which the rings are 3.7 MB.

A last argument of `veto` sets the veto above, and they then take 1.5 to 1.8 times as long. `glow` also makes six sensors glow at 10 MHz throughout, so that one reader has 780 million hits, and they take about 7 s and 4 s. A limit so low that the usual background reaches it is slow too: vetoing after every hit takes about 2 s for each second. Each veto takes 40 bytes outside the rings until it's reported.

The second benchmark simulates its hits as it goes:

    stet build bench/main.stet -o tmp/bench
    tmp/bench 5000 3 100

That reads out 5 s, with 3 readers and 100 bursts a second, in about 0.6 s and 10 MB. It also keeps up with real time at 100,000 bursts a second.

Any valid input gives the right events, but the readout is fastest, by a factor of two or so, if:
- Each batch is in time order, or goes sensor by sensor in rising order.
- Charges are below 256, and the lead, a batch and an event add up to less than 16 ms. A hit then takes 4 bytes in its ring, and otherwise 12.

A lead of several batches lets the threads work at the same time.

Those figures are for rules whose `min_charge` leaves out most of the background. Its default, 0, leaves out none. Each bright hit can cost as many distances as `min_sensors` times the sensors that fired in the last `within_ns`. On those 900 sensors, a rule for 100 within 100 m and 10 µs takes 2 ms over 5 ms of hits with a `min_charge` of 2, and 8 s with 0.

## What's proved, and what's only tested
Each step of the readout is proved on its own. The code that joins the steps and runs them on threads is mostly only tested, so none of these rules is proved of a whole run.

- **No hit is released too soon.** It's proved that a reader is never told to release a hit until every trigger has passed its time and every window that has its time has been gathered, and that it frees just the hits that it's told to. That they're released in good time is only tested.
- **A rule fires when it should.** It's proved that a trigger searches each bright hit that it's given once, and finds a window for each hit at which its rule fires, and no others. Whether two sensors are near is only tested, and so is that the order of hits with the same time doesn't matter.
- **Windows that overlap become one event.** It's proved that each merged window contains every kept window that overlaps it, that no two share any time, and that each goes to just one builder. That it's no longer than its parts, and which rules it lists, are only tested.
- **An event has its window's stored hits, once each.** It's proved that each reader's copy has every stored hit in the window once, and that the event has just the copies' hits in its window, in time order. That every reader is included, and the order of hits with the same time, are only tested.
- **Every hit is accounted for.** It's proved that a reader counts each hit of a good batch as stored, lost or vetoed, and loses one only to a full ring. It's also proved that each lost or vetoed hit is in a blind span or a veto, and that their counts add up to the sensor's. Where a blind span begins and ends, its own count, the blind time and the rings' peaks are only tested. So is that each report reaches `on_blind`, in time order.
- **An event that's missing a hit is marked.** It's proved that a reader names each of its sensors that lost a hit or was vetoed in a window, that the event lists all that were named, and that it's complete only if it lists none. That it lists no other sensor is only tested.
- **A bad batch is refused whole.** It's proved that a batch is refused exactly when it breaks the rules for `read`, and that none of it is then stored or counted. Which `BadInput` it gets is only tested.
- **A veto follows its setting.** It's proved that each veto begins and ends as described above, from its own sensor's hits alone, and that just the hits in it are set aside. That no time is both blind and vetoed is only tested.
- **A prescale keeps one in N.** It's proved that a rule selects its first candidate and every Nth after it, each whole, and counts them correctly. That all of those become events, that no rule affects another, and that the counts reach the account are only tested.

Some of those proofs rely on the steps being taken in the right order, which is checked on every call. The run panics if a window is gathered before all its hits are read or after any is released, or if a trigger gets a hit or keeps a window out of order. Indexes and sums that aren't proved safe are checked too.

Everything else is only tested. That includes that a run ends, how soon events and reports come, all of "Stopping a run", the advised sizes of ring, and the simulator. The tests compare whole runs with a slow, plain readout, on generated hits and in simulated orders of the threads. The scripts in test/ check runs of up to 114 million hits on real threads.

## Working on the package
readout.stet and simulator.stet have all that a caller sees. threads/ has each thread's loop and what the threads share, and stages/ has the proved steps, each with its own tests. Tests of whole runs are in readout.tests and tests/, and support/ has what the scripts and benchmarks share. NOTES.md has the rules that must always hold. To check a change, run:

    stet prove --thorough
    stet test --thorough --scripts
