# Reviews

## 2027-01-09, after the veto and the prescale
I found no wrong event, count or report, and no hang or panic on valid input. One piece of advice in README.md is wrong, and following it loses hits.

### What I tried
- 36,500 random runs on real threads, with 320,000 events, against a separate model. They had 0 to 40 sensors, up to 5 readers, 4 rules and 4 builders, vetoes, prescales up to the largest Int, many ties, rings from 1, leads from 0 to 2^60, times up to 2^62, large charges, three orders of batch, and sources that pause or end early. About 11,000 were stopped by a bad batch, a deadline, or a failing `read`, `on_event` or `on_blind`. I compared every window, hit, mark, veto and count, and read the account from inside the callbacks.
- Simulated seas, one setting at a time: 100,000 sensors, 256 threads, 200 rules, batches from 1 µs to 1 s, 845,000 events in one batch, and a veto after every hit. None took more than 6 s.
- README.md's example, with its veto and prescale, in a new project.

### Bug
**1. Rings with "room for `limit` more hits than usual" still lose hits to a glow.** README.md gives that as the room that a veto needs. Both inputs use its veto, with slices of 1 ms, a limit of 250 and a quiet count of 125.
- *One glow.* Take the usual sea for 1 s on 36 strings of 25, with 2 readers, batches of 2 ms, a lead of 0 and README.md's strict rule. With no glow the highest peak is 172, so rings of 430 should do. Now sensors 10 to 15 glow at 10 MHz from 50,984,000 ns on. No hit should be lost, but 154 are, in 5 blind spans. With larger rings the peak is 495.
- *A glow that flickers.* In one batch, sensor 0 has 600 dim hits, 16,667 ns apart from 0. It also has five flashes of 300 dim hits, 100 ns apart, which begin at 0.5, 2.5, 4.5, 6.5 and 8.5 ms. By README.md, a ring of 850 should lose nothing. A ring of 1,024 loses 226.

The vetoes follow the owner's rule in both, and the losses are counted and reported. It's the size that a user is told to choose that's wrong.

### For the owner to decide
Each of these may be deliberate.
- **Should a good batch that `read` has returned be counted if the run then stops?** It isn't, if its reader hadn't stored it yet, so its hits are none of stored, lost and vetoed. NOTES.md says that an unfinished veto counts "as far as its source has been read". Take three sensors, two readers, a lead of 0, and a veto of 100 ns, 4 and 1. Reader 0 returns hits on sensor 0 at 10, 20, 30, 40 and 50 in a batch that ends before 70, and then at 80, 90 and 120 in one that ends before 150. Reader 1's first `read` fails after 100 ms. The veto is reported from 41 to 69 with 1 hit, and not from 41 to 149 with 4, and the account has 5 of the 8 hits.
- **Should a glow that's too weak for the veto be allowed to fill a ring?** With the veto above, rings of 1,024, 1,000 bursts a second and an `on_event` that takes 3 ms, six sensors at an extra 130 kHz are never vetoed. In 200 ms they lose 101,677 hits, and 110 of 212 events are incomplete. With no glow, nothing is lost.
- **Should the account say how many kept candidates were never delivered?** In the prescale ticket's case 1, with an `on_event` that fails on event 0, it has 7 found and 3 kept, though one event was offered.
- **Should a rule that never stops firing be caught?** A rule for 1 sensor, at the default `min_charge` of 0 and a prescale of 2, makes 100 ms of the usual sea one candidate. That's the first, so it's kept, and 83% of the hits are lost. Its `found` of 1 says nothing about how often it fired.

## 2027-01-09, again: stopping, the simulator, other machines and the named gaps
I found one bug: a run can carry on for a long time after it has failed or been canceled. I found no wrong event or count. The bug in the review above is still open.

### What I tried
- Failures and deadlines with callbacks that compute, sleep or save a file, and with work queued behind them.
- One sea with a veto, a glow and a prescale, which gave the same events on one CPU, as tasks on one or two threads, without AVX-512, under valgrind, and with times since 1970.
- README.md's ring size without a veto, exactly, in 3,000 random runs with a hit in every nanosecond and a thread that kept reading the account. No hit was lost, though 766 runs came within one hit of a full ring.
- Sources at real time, whose events came 1 to 2 ms late on average, and sources that poll without moving time on.
- 200 s of the usual sea, which is 10.8 billion hits and took 25 MB, and 64,000 sensors with a veto and full rings together.
- The simulator: 3,000 small seas, each with two choices of batch and readers, and rates from 0 to 1 GHz. The hits matched, and the rates were right, except that 1 GHz is 4% too high.
- README.md's demo and benchmarks, which ran as fast as it says, and `stet release`, which passed.

### Bug
**1. After a failure or a cancel, builders go on delivering events.** NOTES.md says that "windows that hadn't been delivered are dropped", and README.md that a failure or a cancel stops every thread. So a run should end once the callbacks in progress have returned. The first two inputs have one sensor, one reader, a ring with room for every hit, and the rule `Rule { min_sensors: 1, radius: 0.0, within_ns: 0 }`. Their hits are 100 ns apart and all in one batch, so each is an event.
- *A failure.* There are 3,000 hits and 2 builders. `on_event` computes for 10 ms without waiting, and then fails if it has event 0. The run should fail after about 10 ms and two events. In each of six runs it took 29 s and called `on_event` about 2,900 times, and `tasks.is_canceled()` was false in all the calls where I asked. If `on_event` sleeps instead, the run ends promptly, but it's still called 81 to 121 times, with its waits cut short.
- *A deadline.* There are 120 hits and 1 builder, `on_event` computes for 50 ms, and `tasks.within(200ms, …)` is around `cores.each`. The run should stop after 4 or 5 events. It delivered all 120, of which 116 began after the deadline, and failed after 6 s.
- *A sea.* Take 900 sensors, README.md's strict rule, the default lead, 100,000 bursts a second and 2 builders. `on_event` computes for 10 ms, but fails at once on event 5. It was called 912 times, and the failure came back after 9 s.
- *A reader can miss a failure too.* Take the one sensor, a lead of 10 s, and a `read` that computes for 10 ms and returns one hit in a batch of 1 ms. `on_event` fails on event 0. In two runs of three, `read` was called twice. In the other it was called 628 times, for 6 s, and no event came of those hits.

The run does fail in the end. Until then the caller isn't told, and can't stop it or start a new one.

### For the owner to decide
Each of these may be deliberate. The first five are gaps that README.md or NOTES.md names. The seas have 900 sensors and README.md's strict rule, unless I say otherwise.
- **Should the account say when each source ended?** If one of two readers ends halfway through 1 s, there are 78 events and not 101. All are called complete, and the account has no blind time.
- **Is 5 s enough for `on_blind` after a cancel?** With rings of 300, a deadline of 100 ms and an `on_blind` that waits 10 ms for each span, 605 of 1,560 waits were cut short. A caller that sends its spans somewhere would lose those.
- **Should the bright hits that wait for a slow trigger be limited?** At real time, with a lead of 2^60 and the default `min_charge` of 0, they took 1 GB in 1 s. A search doesn't stop for a cancel either: with README.md's slow rule for 100 sensors, a deadline of 200 ms ended the run after 3.2 s.
- **Is blind time close enough?** With rings of 58, batches of 1 ms and a lead of 0, 7% of the hits are lost, and the worst sensor is blind for 6.2% of the time. With rings of 1 and batches of 10 µs, those are 28% and 0.9%.
- **Should a missing thread, or a radius at a pair's exact distance, be caught?** With one thread too few, the run hangs with no message. A radius of 17.02 silently misses 16 of 59 pairs, as README.md says.
- **Should vetoed time stop at the end of the data?** With slices of 100 ms, a sensor that glows from 5 ms to the end of a 100 ms sea has a `vetoed_ns` of 195 ms. That follows NOTES.md, but makes its live time negative.
- **Should one chance slice veto a steady sensor for good?** With README.md's veto, a sensor at a steady 190 kHz was vetoed after 114 s, and stayed so for the other 86 s. That made 43% of the run's events incomplete. README.md's "a sensor whose rate stays just under the limit isn't vetoed at all" holds only if every slice does.
- **Should times since 1970 triple the rings' memory?** Rings of 100,000 took 1,028 MB and not 348 MB when the same 3 s sea began at such a time, though only its first batch was long.
- **Should the simulator's sensors be independent from the start?** At a `background_hz` of 10 with no bursts, a rule for 2 sensors within 50 m and 0 ns should fire about once in 4,000 s. It gave 235 events in 100 seas of 1 s. Making three of those seas ten times as long added none, so this only matters for short, quiet seas.
