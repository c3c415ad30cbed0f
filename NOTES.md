# Notes

## Open questions
- **Should a burst that outlasts the rings be split?** SPEC.md says that overlapping windows become one event, so it isn't. The rings fill, and the one event is marked incomplete.
- **Which events are "affected" by a loss?** A full ring has no room for the time of each hit that it loses, so it keeps only the first and last of each unbroken run of losses. An event is marked if its window touches such a span. That never misses a loss, but can mark an event whose window fell between two lost hits.

## Rules that must always hold
1. No stored hit is thrown away until every trigger has passed its time and no window needs it.
2. Windows that overlap become one event, and no hit is in two events, or twice in one.
3. An event has every stored hit in its window, and no others.
4. Every hit that's lost to a full ring is counted, and is in a reported span of blind time.
5. An event that's missing a hit is marked incomplete.
6. Which windows are collected depends only on the hits, and never on the threads' timing or on how full the rings were.
7. A run doesn't hang, and hits that nothing needs don't stay in the rings.
