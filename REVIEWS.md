# Reviews

## 2027-01-09, after the veto and the prescale
I found no wrong event, count or report, and no hang or panic on valid input. One piece of advice in README.md is wrong, and following it loses hits.

### What I tried
- 36,500 random runs on real threads, with 320,000 events, against a separate model. They had 0 to 40 sensors, up to 5 readers, 4 rules and 4 builders, vetoes, prescales up to the largest Int, many ties, rings from 1, leads from 0 to 2^60, times up to 2^62, large charges, three orders of batch, and sources that pause or end early. About 11,000 were stopped by a bad batch, a deadline, or a failing `read`, `on_event` or `on_blind`. I compared every window, hit, mark, veto and count, and read the account from inside the callbacks.
- Simulated seas, one setting at a time: 100,000 sensors, 256 threads, 200 rules, batches from 1 µs to 1 s, 845,000 events in one batch, and a veto after every hit. None took more than 6 s.
- README.md's example, with its veto and prescale, in a new project.

### Bug
**1. Rings with "room for `limit` more hits than usual" still lose hits to a glow.** README.md gives that as the room that a veto needs. Both inputs use its veto, with slices of 1 ms, a limit of 250 and a quiet count of 125.
- *One glow.* Take the usual sea for 1 s on 36 strings of 25, with 2 readers, batches of 2 ms, a lead of 0 and README.md's strict rule. With no glow the highest peak is 172, so rings of 430 should do. Now sensors 10 to 15 glow at 10 MHz from 50,984,000 ns on. No hit should be lost, but 154 are, in 5 blind spans. With larger rings the peak is 495.
- *A glow that flickers.* In one batch, sensor 0 has 600 dim hits, 16,667 ns apart from 0. It also has five flashes of 300 dim hits, 100 ns apart, which begin at 0.5, 2.5, 4.5, 6.5 and 8.5 ms. By README.md, a ring of 850 should lose nothing. A ring of 1,024 loses 226.

The vetoes follow the owner's rule in both, and the losses are counted and reported. It's the size that a user is told to choose that's wrong.

### For the owner to decide
Each of these may be deliberate.
- **Should a good batch that `read` has returned be counted if the run then stops?** It isn't, if its reader hadn't stored it yet, so its hits are none of stored, lost and vetoed. NOTES.md says that an unfinished veto counts "as far as its source has been read". Take three sensors, two readers, a lead of 0, and a veto of 100 ns, 4 and 1. Reader 0 returns hits on sensor 0 at 10, 20, 30, 40 and 50 in a batch that ends before 70, and then at 80, 90 and 120 in one that ends before 150. Reader 1's first `read` fails after 100 ms. The veto is reported from 41 to 69 with 1 hit, and not from 41 to 149 with 4, and the account has 5 of the 8 hits.
- **Should a glow that's too weak for the veto be allowed to fill a ring?** With the veto above, rings of 1,024, 1,000 bursts a second and an `on_event` that takes 3 ms, six sensors at an extra 130 kHz are never vetoed. In 200 ms they lose 101,677 hits, and 110 of 212 events are incomplete. With no glow, nothing is lost.
- **Should the account say how many kept candidates were never delivered?** In the prescale ticket's case 1, with an `on_event` that fails on event 0, it has 7 found and 3 kept, though one event was offered.
- **Should a rule that never stops firing be caught?** A rule for 1 sensor, at the default `min_charge` of 0 and a prescale of 2, makes 100 ms of the usual sea one candidate. That's the first, so it's kept, and 83% of the hits are lost. Its `found` of 1 says nothing about how often it fired.
