# Notes

## Open questions
None.

## Rules that must always hold
1. No stored hit is thrown away until every trigger has passed its time and no window needs it.
2. Windows that overlap become one event. It has every stored hit in its window once, and no others, so no hit is in two events.
3. Every hit of a batch that's stored is counted as exactly one of stored, lost and vetoed. Each lost hit is in a blind span, and each vetoed hit is in a veto. However a run ends, each of those is reported once, and they add up to the account.
4. An event that's missing a hit, whether it was lost or vetoed, is marked incomplete and lists that hit's sensor.
5. Which hits are vetoed depends only on the veto's setting and that sensor's own hit times. Which windows are collected depends only on the hits and the setup's rules and veto. Neither depends on the batches, the threads' timing or how full the rings were.
6. A rule keeps its first candidate and every Nth after it, each whole, and no others. N is its own prescale, and no other rule's changes what it finds or keeps.
7. A run doesn't hang, and hits that nothing needs don't stay in the rings.
8. A run that drops an event fails, and with the cause that stopped it.

## Other rules
These are the ones that neither SPEC.md nor README.md gives.

### Windows and events
- Times are whole nanoseconds from 0 to below 2^62, and a length of time is at most 2^60 ns. A window includes both of its ends, and doesn't begin before 0.
- A trigger fires at a hit when enough different sensors, including that one, have had a bright hit in the last `within_ns`, and all lie within `radius` of one of them. Its window runs from `within_ns + before_ns` before that hit to `after_ns` after it.
- Windows merge if they share a nanosecond. Two that only sit side by side stay apart.
- An event's hits are in order of time, and then of sensor. Two identical hits in the input are two hits.
- An event names just the sensors whose reported blind spans or vetoes touch its window, even if no hit was lost or vetoed there. Its vetoed sensors are in rising order.
- Triggers and builders each leave work waiting for up to about half a millisecond, to do more at once. So an event can be delivered a millisecond or two after its window has closed. It never waits for another batch, or for a veto to end.

### Rings and reports
- A full ring loses the new hit, and never an old one.
- A bright hit counts toward a trigger even if its ring had no room for it, so a burst in blind time is still a candidate, and becomes an incomplete event if it's kept.
- A kept burst that outlasts the rings isn't split. The rings fill, and the one event is marked incomplete. A skipped one holds no hit in a ring.
- A ring is freed from its oldest end, so background that came after a pinned window stays until that window has been gathered.
- A reader frees hits, and reports the blind spans and vetoes among them, as it stores a later batch, or once its source has ended, as the others move on. It always frees all that it may before a batch that could overflow a ring.
- A single lost hit counts as 1 ns of blind time. A run of losses is broken by a stored hit, by a veto, or by an event that's built between two of its losses.
- Each sensor's blind spans and vetoes are reported in time order, and none of its time is in both. A veto is reported even if it has no hits.
- A veto counts hits whatever their charge, and whether they're stored, lost or vetoed. An empty slice is quiet, as are those after a source has ended.
- None of a bad batch is stored or counted, even toward a veto.

### The account, and a run that stops
- A candidate is counted as soon as its trigger finds its first window, and before any event has it.
- During a run, an unfinished veto counts as far as its reader's last stored batch. One that has no time yet when a run stops isn't reported, and adds nothing to the account.
- The cause of a stop is the first failure, cancel or deadline that any thread meets. The other threads return without failing, even if a call of theirs fails later.
- After a stop, the account can still be read. Each report still goes to `on_blind`, even if that has failed on another, and its waits keep working for 5 s after a cancel.

### The simulator
- Each sensor's background, and each glow, is independent of the others from its first hit on. So sensors fire together only as often as chance says, however quiet or short the sea is.
- A glow gives one sensor extra background hits, during a span that includes both of its ends. Glows may overlap, and they change none of the sea's other hits.
- A glow on a sensor that the telescope doesn't have gives no hits.
