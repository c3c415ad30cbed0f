# Notes

## Open questions
None.

## Rules that must always hold
1. No stored hit is thrown away until every trigger has passed its time and no window needs it.
2. Windows that overlap become one event, and no hit is in two events, or twice in one.
3. An event has every stored hit in its window, and no others.
4. Every hit that's lost to a full ring is counted, and is in a reported span of blind time.
5. An event that's missing a hit is marked incomplete.
6. Which windows are collected depends only on the hits and the setup's rules and veto, and never on the threads' timing or on how full the rings were.
7. A run doesn't hang, and hits that nothing needs don't stay in the rings.
8. Which hits are vetoed depends only on the veto's setting and that sensor's own hit times, and never on batches, threads or rings.
9. Every hit of a batch that's stored is exactly one of stored, lost and vetoed. Each vetoed hit is in a reported veto, and any event whose window has its time lists its sensor.
10. A rule keeps its first candidate and every Nth after it, each whole, and no others. N is its prescale.
11. One rule's prescale never changes which candidates another rule finds or keeps.
12. A run that drops an event fails, and with the cause that stopped it.
13. However a run stops, each blind span and veto is reported once, and they add up to the account.

## Other rules
- A full ring loses the new hit, and never an old one.
- A kept burst that outlasts the rings isn't split. The rings fill, and the one event is marked incomplete.
- An event names just the sensors whose reported blind spans touch its window, even if the window fell between two lost hits.
- A bright hit counts toward a trigger even if its ring had no room for it, so a burst in blind time is still a candidate, and becomes an incomplete event if it's kept.
- A trigger fires at a hit when enough different sensors, including that one, have had a bright hit in the last `within_ns`, and all lie within `radius` of one of them. Its window runs from `within_ns + before_ns` before that hit to `after_ns` after it.
- Times are whole nanoseconds from 0 to below 2^62. A window includes both of its ends, and doesn't begin before 0.
- Windows merge if they share a nanosecond. Two that only sit side by side stay apart.
- An event's hits are in order of time, and then of sensor. Two identical hits in the input are two hits.
- A ring is freed from its oldest end, so background that came after a pinned window stays until that window has been gathered.
- Triggers and builders each leave work waiting for up to about half a millisecond, to do more at once. So an event can be delivered a millisecond or two after its window has closed. It never waits for another batch.
- A reader frees hits, and reports the blind spans and vetoes among them, as it stores a later batch, or once its source has ended, as the others move on. It always frees all that it may before a batch that could overflow a ring.
- None of a bad batch is stored or counted, even toward a veto.
- A sensor's blind time runs from the first to the last hit of each unbroken run of losses, so a single lost hit counts as 1 ns. A run is broken by a stored hit, by a veto, or by an event that's built between two of its losses.
- A source that has ended is taken to have no more hits, so a window that runs past its end is still complete.

### Stopping
- A run is stopped by the first failure, cancel or deadline that one of its threads meets. That thread's `work` fails with it. The others return without failing, even if a call of theirs fails later.
- The calls in progress finish. Give or take a few milliseconds, no new read or delivery begins, whether the caller's functions compute or wait. Events that hadn't been delivered are dropped.
- The run fails within a second, apart from the time in the caller's functions, however busy a trigger is. It can take longer only for a step that can't be interrupted: storing one batch or building one event of tens of millions of hits, or closing millions of windows at once.
- A batch that was read but not yet stored is dropped whole, and is in no count.
- The account can still be read, and each blind span and veto still goes to `on_blind` once, even if that has failed on another. Its waits keep working for 5 s after a cancel.

### The veto
- A setup may have one veto for all its sensors. Its slice is at least 1 ns, and like every length of time at most 2^60 ns. Its limit is at least 1 hit, and its quiet count is from 0 to below the limit. A `Veto` with other values can't be made.
- Time is cut into slices from 0. Each sensor's hits are counted in each slice, whatever their charge, and whether they're stored, lost or vetoed.
- When the count reaches the limit on a sensor that isn't vetoed, its veto begins at the next nanosecond. It ends with the last nanosecond of the first later slice whose whole count is at most the quiet count. An empty slice is quiet, as are those after a source has ended.
- A hit whose time is in its sensor's veto isn't stored, isn't counted as lost, and counts toward no trigger. It still has to obey the rules for batches.
- An event lists, in rising order, just the sensors whose vetoes touch its window, even if no hit was vetoed there. It's then incomplete. It never waits for a veto to end.
- Each veto is reported once, as promptly as a blind span, even if it has no hits. Each sensor's blind spans and vetoes are reported in time order, and none of its time is in both.
- An unfinished veto counts as far as its reader's last stored batch, both in the account and in its report after a failure or a cancel. One that has no time yet when a run stops isn't reported, and adds nothing to the account.

### The prescale
- A rule's prescale is at least 1, and is 1 by default. A `Rule` with another value can't be made.
- A candidate is what would be one event if its rule were the only one and had no prescale. Each rule numbers its own from 0, in time order, and keeps those whose number is a multiple of its prescale.
- Only kept candidates are pinned and merged. A skipped one starts no event, lengthens none, puts its rule in no event's list, and holds no hit in a ring. Its hits still count toward every rule, and are in any event whose window has their time.
- The account has each rule's counts of candidates found and kept. A candidate is counted as soon as its trigger finds its first window, and before any event has it.
- After a failure or a cancel, the counts go as far as each trigger had searched, which may be short of what was read. A kept candidate stays counted even if its event was dropped.

### The simulator
- Each sensor's background, and each glow, is independent of the others from its first hit on. So sensors fire together only as often as chance says, however quiet or short the sea is.
- A glow gives one sensor extra background hits, during a span that includes both of its ends. Glows may overlap, and they change none of the sea's other hits.
- A glow on a sensor that the telescope doesn't have gives no hits.
