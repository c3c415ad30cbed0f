// Lemmas on a sensor's vetoed time, and on how a meter's record keeps up with it.

part of meter

proof fn slices_are_apart(veto: Veto, time: Int, other: Int) {
  (start, other_start) = (veto.slice_start(time), veto.slice_start(other))

  claim start == other_start
    or start + veto.slice_ns <= other_start
    or other_start + veto.slice_ns <= start
}

proof fn past_is_settled(veto: Veto, hits: [Hit], hit: Hit, start: Int) {
  require start <= hit.time
  claim veto.lasts_into(hits + [hit], start) == veto.lasts_into(hits, start)
  decreases start

  if start > 0 { past_is_settled(veto, hits, hit, start - veto.slice_ns) }
}

// A hit that keeps a veto going, or begins one, makes it last to the end of the next slice.
spec fn Veto.is_renewed(self, hits: [Hit], hit: Hit) -> Bool {
  start = @slice_start(hit.time)
  count = count_between(hits, start, start + @slice_ns) + 1
  count >= @limit or (count > @quiet and @lasts_into(hits, start))
}

proof fn covers_after(veto: Veto, hits: [Hit], hit: Hit, time: Int) {
  start = veto.slice_start(hit.time)

  require every earlier in hits { earlier.time <= hit.time }

  claim veto.covers(hits + [hit], time)
    == (veto.covers(hits, time)
      or (hit.time < time < start + 2 * veto.slice_ns and veto.is_renewed(hits, hit)))

  own = veto.slice_start(time)
  slices_are_apart(veto, time, hit.time)
  slices_are_apart(veto, start + veto.slice_ns, hit.time)
  past_is_settled(veto, hits, hit, start)

  // The later slices are all empty.
  if own > start { prove count_between(hits, own, time) == 0 }
}

// The meter tells whether a veto is on from its record, and not from the slices before.
proof fn renews_if_covered(veto: Veto, hits: [Hit], hit: Hit) {
  start = veto.slice_start(hit.time)
  count = count_between(hits, start, start + veto.slice_ns) + 1
  is_on = veto.covers(hits, hit.time) or veto.covers(hits, hit.time + 1)

  require every earlier in hits { earlier.time <= hit.time }

  claim veto.is_renewed(hits, hit) == (count >= veto.limit or (count > veto.quiet and is_on))
}

proof fn stays_sound(meter: Meter, before: Meter, veto: Veto, hit: Hit, is_vetoed: Bool) {
  require before.is_sound(veto, hit.sensor), before.is_ready_at(hit.time)
  require meter.has_ticked(before, veto, hit), meter.has_followed(before, veto, hit)
  require is_vetoed == is_in_runs(hit.time, before.vetoes)
  require meter.hits == before.hits + [hit],
    meter.ended == before.ended,
    meter.ended_ns == before.ended_ns
  require meter.admitted == before.admitted + if is_vetoed { [] } else { [hit] }
  claim meter.is_sound(veto, hit.sensor) and is_vetoed == veto.covers(before.hits, hit.time)

  renews_if_covered(veto, before.hits, hit)
  prove every time: Int {
    veto.covers(meter.hits, time)
      == (veto.covers(before.hits, time)
        or (hit.time < time < meter.slice_end + veto.slice_ns
          and veto.is_renewed(before.hits, hit)))
  } by {
    covers_after(veto, before.hits, hit, time)
  }

  prove meter.is_counting(veto)
  prove meter.has_vetoes(veto, hit.sensor)
  prove meter.has_admitted(veto)
}

pub proof fn release_is_sound(meter: Meter, before: Meter, veto: Veto, sensor: Int, horizon: Int) {
  require before.is_sound(veto, sensor), meter.is_released(before, horizon)
  claim meter.is_sound(veto, sensor)
}

// What a meter has handed over, and what it keeps, are together a true report.
pub proof fn reports_all(meter: Meter, veto: Veto, sensor: Int, until: Int) {
  all = meter.ended + meter.cut_at(until)

  require meter.is_sound(veto, sensor), until >= 0, every hit in meter.hits { hit.time < until }
  require every run in meter.ended { run.span.last < until }

  claim veto.is_reported(all, sensor, meter.hits, until)
  claim meter.vetoed == all.sum(run => run.vetoed)
}

pub proof fn touches_if_covered(meter: Meter, veto: Veto, sensor: Int, span: Span) {
  require meter.is_sound(veto, sensor), every run in meter.ended { run.span.last < span.first }
  claim touches(meter.vetoes, span) == veto.touches(meter.hits, span)

  prove every run in meter.vetoes {
    if run.span.last >= span.first { veto.covers(meter.hits, max(run.span.first, span.first)) }
  }
}
