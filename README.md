# readout
An event builder for a deep-sea telescope, as a Stet package. Its sensors mostly see background light, and only the rare bursts are worth keeping.

- **Readers** put each sensor's hits in a fixed ring, and send just the bright ones to the triggers.
- **Triggers** look for nearby sensors that fire together, and pin a window of time around them. Windows that overlap merge.
- **Builders** gather each merged window's fragments from all the rings into one event. A reader copies its own fragment for them, unless its source is holding it up.

A hit is released once every trigger has passed it and no window needs it. A hit that meets a full ring is lost: it's counted, it's reported in a span of blind time, and any event that it belonged to is marked incomplete. A setup can also have a veto, which sets a sensor aside while it glows, and a rule can have a prescale, which keeps one in N of what it finds.

## Using it
Add the package with `stet add DIR deep/readout`, and put `may use tasks` under its entry in package.stet.

```stet
import cores
import deep/readout { Readout, Rule, Setup }
import deep/readout/simulator { Sea, Source }

fn main() {
  sea = Sea { duration_ns: 20_000_000 }
  setup = Setup {
    sensors: simulator.strings(4, 25),
    triggers: [Rule { min_sensors: 4, radius: 50.0, within_ns: 300, min_charge: 2, after_ns: 500 }],
    ring_size: 1024,
    readers: 2,
  }

  with readout.Running = Readout(setup) {
    cores.each(setup.thread_count(), _ => {
      readout.work(
        share => Source(sea, setup.sensors, share),
        Source.read,
        event => Console.print("{event.hits.size} hits, complete: {event.is_complete()}"),
        blind => Console.print("sensor {blind.sensor} lost {blind.lost} hits"),
      )
    })

    Console.print("{readout.account().lost()} hits were lost")
  }
}
```

Your program starts the threads, and has to start all `setup.thread_count()` of them, or the run can't end. `cores.each` starts at most 256. Each takes one role, and any more fail with `TooManyThreads`, so a second run or a retry needs a new `Readout`. The four functions run on those threads, so keep what they share behind a `locked port`, as bench/main.stet does.

| `work`'s argument | What it does |
|-|-|
| `open(share)` | Returns one reader's source, of any type, for the sensors `share.first..share.end`. |
| `read(edit source, edit batch)` | Pushes the next hits, with each sensor's in time order. It returns the time that the batch ends just before, or none after the last. A quiet source still has to return empty batches, so that time moves on. |
| `on_event(event)` | Gets each event: its number, window, triggers, hits, blind sensors and vetoed sensors. With one builder they come in order. |
| `on_blind(span)` | Gets each unbroken run of hits that a sensor lost, and each veto, even if the run fails or is canceled. |

`readout.account()` has each sensor's stored, lost and vetoed hits, its blind and vetoed time, and its ring's peak. It also has how many candidates each rule found and kept. You can call it during a run too. A batch that breaks the rules above fails the run with a `BadInput`.

**Three things to allow for:**
- Blind time is a lower bound. It runs only from the first to the last hit of each run of losses, so a live time that's worked out from it is too high.
- A source that's cut short must fail, rather than end. One that has ended is taken to have no more hits, so later events would lack its sensors and still be called complete.
- A rule's `radius` needs a little margin, since it has no allowance for rounding. Of 59 pairs of neighbors 17.02 m apart on a string, only 43 are within a radius of 17.02.

**Sizing the rings.** A reader never waits for room. It only waits while it's more than `max_lead_ns` (10 ms by default) ahead of the slowest trigger or builder. So nothing is lost if a ring can hold its sensor's hits for that lead, plus one batch, plus a rule's `within_ns` and `before_ns`, plus the longest event. With a longer lead than the rings can hold, a slow builder costs hits instead of holding up the source. The triggers and builders work in strides, so such rings need room for a couple of batches and a few milliseconds even if nothing is slow. Bright hits wait for the triggers outside the rings, and only the lead limits how many, so a slow trigger with a very long lead can fill the memory.

The demo reads out one sea with roomy rings and then with tight ones. Then it adds a glow, without the veto and with it:

    stet build demo/main.stet -o tmp/demo
    tmp/demo

## Stopping a run
A run stops if one of your four functions fails, if a batch is bad, or at a cancel or a deadline, such as `tasks.within` around `cores.each`. The calls in progress finish. Give or take a few milliseconds, no new read or delivery begins, whether your functions compute or wait.

- **The run fails with the cause that stopped it.** Only the thread that met the cause fails, and `work` just returns on the others, so let the failure reach `cores.each`.
- **It fails within a second,** apart from the time in your functions, however busy a trigger is. But storing one batch, building one event and closing the windows that are ready aren't interrupted. An event of 27 million hits added half a second, and one of 108 million added 4 s.
- **Events that hadn't been delivered are dropped.** So is a batch that was read but not yet stored. It's dropped whole, and is in no count.
- **Each blind span and veto is still reported once,** and they add up to the account. An unfinished veto counts as far as the last stored batch.

## Vetoing a sensor that glows
Sea life can raise a sensor's rate a hundredfold, which fills its ring and sets off the triggers. To set such a sensor aside until it calms down, give the setup a veto:

```stet
veto: readout.Veto { slice_ns: 1_000_000, limit: 250, quiet: 125 },
```

Time is cut into slices from 0, and all of a sensor's hits are counted in each. Its veto begins 1 ns after the count reaches `limit`, and ends with the first later slice that has at most `quiet` hits. `slice_ns` has to be from 1 to 2^60, and `0 <= quiet < limit`. As with the setup's other ranges, making one with other values panics, so test values that come from outside first.

- **A vetoed hit** isn't stored or lost, and counts toward no trigger. It still has to obey the rules for batches. `account.vetoed()` is the total.
- **An event** lists in `vetoed_sensors` those whose vetoes touch its window, and is then incomplete. `blind_sensors` is still just for full rings.
- **Each veto** goes to `on_blind` once it's over, with `is_veto` set, its hits in `vetoed`, and a `lost` of 0. After a failure or a cancel, an unfinished one is reported as far as the last batch that was stored.

**Sizing the rings for a veto.** The count starts again in each slice, so a sensor can store about `limit` hits in every one, and it isn't vetoed at all if each stays just under. Give a ring room for that in every slice that it can hold part of:

    held_ns   = max_lead_ns + the longest batch + the largest (within_ns + before_ns) + the longest event
    ring_size = limit * (held_ns / slice_ns, rounded up, + 1)

That includes the usual background, and holds whether a glow begins late in a slice, flickers or stays under the limit. With the veto above and events of a few microseconds, it's 1,000 for batches of 2 ms and a lead of 0, and 3,250 for batches of 1 ms and the default lead. The advice has two limits:
- **The longest event is your estimate.** A rule that fires once gives one of `within_ns + before_ns + after_ns + 1`, but windows that overlap merge. A glow that keeps a rule firing can make an event outlast any ring.
- **It assumes that a sensor has at most one hit in a nanosecond.** Hits that tie with the one that reaches the limit are stored too. If up to k can share a time, put `limit + k - 1` in place of `limit`.

To simulate a glow, give a `Sea` some `glows`, each a `Glow { sensor, extra_hz, span }`.

## Keeping one in N of what a rule finds
A loose rule shows what a strict one misses, but gives far more events. To keep a known fraction of them, give it a `prescale`:

```stet
const strict = Rule { min_sensors: 4, radius: 50.0, within_ns: 300, min_charge: 2, before_ns: 1000, after_ns: 1000 }
const loose = Rule { ..strict, min_sensors: 2, prescale: 10 }
```

With `triggers: [strict, loose]` in the setup, the account has their counts in the same order:

```stet
for rule, tally in readout.account().triggers {
  Console.print("rule {rule} found {tally.found} and kept {tally.kept}")
}
```

In one simulated second of 900 sensors (test/prescale.stet), the strict rule keeps all 101 that it finds, and the loose one keeps 139 of 1,389. Some overlap, so there are 228 events.

A *candidate* is what would be one event if its rule were the only one and had no prescale. Each rule keeps its first candidate and every Nth after it, whatever the other rules do. The default is 1, which keeps everything. Making a rule with a prescale below 1 panics, so test a value that comes from outside first, as with `readout.Prescale.of(n)`.

- **A kept candidate** is collected whole, and merges with the other rules' kept ones.
- **A skipped candidate** starts no event and lengthens none. Its hits still count toward every rule, and are in any event whose window has their time.
- **An event's `triggers`** are just the rules that kept a candidate in it. So a prescaled rule may have fired in an event that doesn't list it.
- **A rule's true rate** comes from `found`. `kept` times N can be up to N - 1 too high, since the first is always kept.
- **During a run, or after a failure or a cancel,** the counts go as far as each trigger has searched. So `kept` may include candidates whose events haven't been delivered.

A prescale saves the work of building events, but not that of searching.

## Speed
    stet build bench/replay.stet -o tmp/replay
    tmp/replay mixed 100 10000 10000
    tmp/replay by_sensor 1000 10000 10000

Those replay 10 s of 900 sensors at 60 kHz with 10,000 bursts a second, which is 545 million hits and 94,800 events. The first has batches of 100 µs in time order, and the second has batches of 1 ms that go sensor by sensor. On four shared cores they take 1.1 to 1.8 s and 0.8 to 1.6 s, as the machine's load varies, and about half of a reader's time goes on the replay itself. They need 11 to 15 MB besides the recording, of which the rings are 3.7 MB.

A last argument of `veto` sets the veto above, and they then take 1.5 to 1.8 times as long. `glow` also makes six sensors glow at 10 MHz throughout, so that one reader has 780 million hits, and they take about 7 s and 4 s. A limit so low that the usual background reaches it is slow too: vetoing after every hit takes about 2 s for each second. Vetoes wait for the horizon outside the rings, at 40 bytes each.

    stet build bench/main.stet -o tmp/bench
    tmp/bench 5000 3 100

That simulates 5 s as it goes, with 3 readers and 100 bursts a second, in about 0.6 s and 10 MB. It also keeps up with real time at 100,000 bursts a second.

Any valid input gives the right events, but the readout is fastest, by a factor of two or so, if:
- Each batch is in time order, or goes sensor by sensor in rising order.
- Charges are below 256, and the lead, a batch and an event add up to less than 16 ms. A hit then takes 4 bytes in its ring, and otherwise 12.

A lead of several batches lets the threads work at the same time.

Those figures are for rules whose `min_charge` leaves out most of the background. Its default, 0, leaves out none. Each bright hit can cost as many distances as `min_sensors` times the sensors that fired in the last `within_ns`. On those 900 sensors, a rule for 100 within 100 m and 10 µs takes 2 ms over 5 ms of hits with a `min_charge` of 2, and 8 s with 0.

## What's proved
Each stage is proved on its own, for any order of calls to it. The code that joins the stages is mostly just tested: that each gets the setup's own settings, and that all it returns is passed on. So the rules in NOTES.md aren't proved of a whole run. The next two sections say what covers that.

A reader sends its bright hits to the triggers in *summaries*. They wait in a trigger's *backlog*. It looks through the next stretch of time in each *search*, and *pins* the windows that it keeps, so that their hits stay in the rings. Merged windows wait for a builder in groups called *jobs*, and a *fragment* is one reader's hits for a job.

**A reader's rings** (stages/rings.stet, batches.stet, losses.stet and bank.stet), including the quick loops and the vector code:
- A batch is refused exactly when it ends before the last one did, or has a hit that's on another reader's sensor, outside the batch's time, or out of order for its sensor. None of a refused batch is stored, counted or sent to the triggers.
- Each hit of a good batch that isn't vetoed is stored whole if its ring has room, and is lost if not. A sensor's counts of stored, lost and vetoed hits add up to those that it had.
- Releasing up to a time frees exactly the hits from before it. The blind spans that ended before it are handed over to be reported, and the rest are kept.
- Each lost hit's time is in one of its sensor's blind spans, either handed over or still waiting. Their counts add up to the sensor's losses.
- A fragment has each stored hit in its windows once, and no other hit in them. If a hit in them was lost, it says that there are blind spans.
- The sensors that are named for a window are just those whose blind spans touch it, which include all that lost a hit in it. Hits that are lost after its end don't make a span grow across it.
- Each summary begins where the last one ended, and has each bright hit since then once, whether it was stored or lost, and none that was vetoed.

**A reader's vetoes** (stages/meter.stet, vetoes.stet and bank.stet):
- A hit is withheld from the rings and the triggers exactly when its time is in its sensor's veto. Each veto begins and ends as "Vetoing a sensor that glows" says, and depends only on the setting and that sensor's own hit times. With no veto set, no hit is withheld.
- Each veto is either handed over once or still waiting. It's marked as a veto, and has its whole time and the count of its hits, up to the end of the last batch that was stored. A sensor's vetoed hits and time are the sums of those.
- A fragment lists for each window just the sensors whose vetoes touch it, in rising order.

**A trigger's backlog** (stages/backlog.stet), unless it's canceled:
- Each hit that's bright enough for the rule is kept once, even if its summary is split, and leaves once, no later than the stretch that has its time. That holds as long as each summary's hits are in the time that it covers. That a stretch is small is only tested.

**A trigger** (stages/trigger.stet), including its shortcuts:
- A search fails only if one of its checks for a cancel does. The rest is about those that succeed.
- A search takes just the bright hits that are waiting from before its time, once each, as long as each summary's hits are in the time that it covers.
- It returns a window for each hit at which the rule fires, and no others. They're in order, and are joined exactly when they overlap. Whether two sensors are near is only tested, and so is that the order of hits with the same time doesn't matter.

**A rule's prescale** (stages/prescaler.stet, and `run_trigger` in readout.stet):
- A rule's windows are grouped into candidates, in time order. They're joined exactly when they share a nanosecond, however they were split among searches.
- The rule keeps its first candidate and every Nth after it, each whole, and no others. With a prescale of 1 it keeps all.
- Its count of those found is the number of candidates, and its count of those kept is that divided by the prescale, rounded up.
- A trigger thread uses its own rule's prescale, and pins only windows that it kept. That the thread pins all of those, and numbers its candidates straight through the run, is only tested.

**The board of windows and the exchange** (stages/board.stet and exchange.stet):
- A reader is never told to release a hit until every trigger has passed its time, and every pinned window that has its time has been gathered.
- A pinned window stays pinned, whole, until a builder says that it has gathered the merged window that contains it.
- Each merged window begins after the one before it ended, and contains every pinned window that overlaps it. They're numbered in order.
- Once every trigger has passed a merged window's end, it's either waiting in a job or has gone to just one builder. No builder is sent away while a merged window is left, or a trigger has more to search.
- A reader is asked for its job's own windows, and its fragment is kept in that job and no other.
- Each summary that has hits goes to every trigger once. A trigger is never told to search time that any reader hasn't posted, as long as no reader's summaries overlap.

**A builder** (`gather` in readout.stet, and stages/bank.stet and order.stet):
- It uses one fragment from each reader in a job, and asks those that have blind spans which sensors were blind. That a job includes every reader is only tested.
- An event names every blind or vetoed sensor that those readers gave for its window. It's complete exactly when it names none.
- Delivering a job gives one event for each of its windows, in order, unless `on_event` fails or the run has stopped. That the builder delivers every job that it takes is only tested.
- An event has its window's number and triggers. It has each of the fragments' hits in that window once, in time order, and no others.

## What's checked as it runs
These hold between the threads. Each is checked on every call, and a failure is a panic:
- A reader's rings have read all of a window's time, and released none of it, whenever its hits are copied or its blind sensors are named. The proofs about fragments and named sensors rely on this check.
- No trigger pins time that has already been passed.
- No search has a hit from before the last one of an earlier search.
- None of a rule's windows begins before its latest candidate does. The proofs about the prescale rely on this check.

So are the indexes and sums that aren't proved safe.

## What's only tested
- The code in readout.stet that sets up the proved stages, carries everything between them and on to your functions, and adds up the account. Whole runs are compared with a slow, plain readout, on generated input and in simulated orders of the threads. test/full_size.stet checks 27 million hits on real threads, with both orders of batch and both sizes of hit, and test/glow.stet checks 114 million with a glow.
- That a whole run's events are made of just the kept candidates, that one rule's prescale changes nothing that another finds or keeps, and that each rule's counts reach the account, even during a run or after a failure or a cancel. test/prescale.stet checks a whole run of 54 million hits on real threads.
- That every blind span and veto reaches `on_blind`, even after a failure or a cancel, and that an event names no sensor whose spans or vetoes don't touch it.
- That none of a sensor's time is both blind and vetoed, that its reports come in time order, and that an event's vetoed sensors are in rising order across the readers.
- That a run ends, that hits are released and blind spans and vetoes reported in time, and that neither a slow source nor a veto can hold back a finished event.
- All of "Stopping a run". Generated runs are stopped in each way in simulated time, and test/stopping.stet does it on real threads that only compute.
- The sizes that are advised for the rings. The one for a veto is tried on generated glows.
- Distances between sensors, that the board's merged window is no longer than its parts, which triggers it lists, and that an event's hits with the same time are in their sensors' order.
- Which `BadInput` a bad batch gets, where each blind span begins and ends, its own count, the totals of blind time, the rings' peaks, and the simulator, including that its sensors are independent.
