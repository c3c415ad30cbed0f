# Notes

## Open questions
- **Should a burst that outlasts the rings be split?** SPEC.md says that overlapping windows become one event, so it isn't. The rings fill, and the one event is marked incomplete.
- **Which events are "affected" by a loss?** A full ring has no room for the time of each hit that it loses, so it keeps only the first and last of each unbroken run of losses. An event is marked if its window touches such a span. That never misses a loss, but can mark an event whose window fell between two lost hits. If the event is built before the second of those is lost, it isn't marked, and that loss begins a new span. So an event always names just the sensors whose reported spans touch it.
- **Should blind time be all the time that a ring was full?** It's only the time from the first to the last hit of each run of losses, so it's a lower bound, and a single lost hit counts as 1 ns. A live time that's worked out from it is too high. The alternative is to count until the ring has room again.
- **Is an event complete if one of the sources had already ended?** It is, since an ended source is taken to have no more hits. So if a source ends early by mistake, as at a file that was cut short, later events lack its sensors and nothing says so. The alternative is to mark those sensors blind.
- **Should a failed or canceled run deliver the windows that had closed?** It drops them, and the account doesn't say how many. The alternative is to deliver them before stopping, which a slow builder would hold up.
- **Should `radius` allow for rounding?** It doesn't. Of 59 pairs of neighbors that are 17.02 m apart on a string, only 43 are within a radius of 17.02. So a rule needs a little margin in its radius.

## Rules that must always hold
1. No stored hit is thrown away until every trigger has passed its time and no window needs it.
2. Windows that overlap become one event, and no hit is in two events, or twice in one.
3. An event has every stored hit in its window, and no others.
4. Every hit that's lost to a full ring is counted, and is in a reported span of blind time.
5. An event that's missing a hit is marked incomplete.
6. Which windows are collected depends only on the hits, and never on the threads' timing or on how full the rings were.
7. A run doesn't hang, and hits that nothing needs don't stay in the rings.

## Other rules
- A full ring loses the new hit, and never an old one.
- A bright hit counts toward a trigger even if its ring had no room for it, so a burst in blind time becomes an incomplete event.
- A trigger fires at a hit when enough different sensors, including that one, have had a bright hit in the last `within_ns`, and all lie within `radius` of one of them. Its window runs from `within_ns + before_ns` before that hit to `after_ns` after it.
- Times are whole nanoseconds from 0 to below 2^62. A window includes both of its ends, and doesn't begin before 0.
- Windows merge if they share a nanosecond. Two that only sit side by side stay apart.
- An event's hits are in order of time, and then of sensor. Two identical hits in the input are two hits.
- A ring is freed from its oldest end, so background that came after a pinned window stays until that window has been gathered.
- Triggers and builders each leave work waiting for up to about half a millisecond, to do more at once. So an event can be delivered a millisecond or two after its window has closed. It never waits for another batch.
- A reader frees hits, and reports the blind spans among them, as it stores a later batch, or once its source has ended, as the others move on. It always frees all that it may before a batch that could overflow a ring.
- None of a bad batch is stored or counted.
- A sensor's blind time runs from the first to the last hit of each unbroken run of losses, so a single lost hit counts as 1 ns. A run is broken by a stored hit, or by an event that's built between two of its losses.
- A source that has ended is taken to have no more hits, so a window that runs past its end is still complete.
- After a failure or a cancel, windows that hadn't been delivered are dropped. The account can still be read, and each blind span still goes to `on_blind` once, even if that has failed on another. Its waits keep working for 5 s after a cancel.
