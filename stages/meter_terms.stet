// The terms that a meter's claims are written in. `hits` are always those of one sensor.

part of meter

// Whether a nanosecond is in a veto, if the sensor has just these hits. It is if the limit was
// reached earlier in its slice, or if a veto lasts into that slice.
pub spec fn Veto.covers(self, hits: [Hit], time: Int) -> Bool {
  opaque

  start = @slice_start(time)
  count_between(hits, start, time) >= @limit or @lasts_into(hits, start)
}

pub spec fn Veto.touches(self, hits: [Hit], span: Span) -> Bool {
  any time: Int { span.first <= time <= span.last and @covers(hits, time) }
}

// A veto lasts into a slice if the one before it reached the limit, or was vetoed and wasn't quiet.
spec fn Veto.lasts_into(self, hits: [Hit], start: Int) -> Bool {
  opaque

  decreases start

  if start <= 0 { return false }
  count = count_between(hits, start - @slice_ns, start)
  count >= @limit or (count > @quiet and @lasts_into(hits, start - @slice_ns))
}

spec fn Veto.slice_start(self, time: Int) -> Int {
  opaque

  claim result <= time < result + @slice_ns

  time.floor_div(@slice_ns) * @slice_ns
}

spec fn count_between(hits: [Hit], from: Int, until: Int) -> Int {
  hits.count(hit => from <= hit.time < until)
}

// What holds between any two calls.
pub spec fn Meter.is_sound(self, veto: Veto, sensor: Int) -> Bool {
  opaque

  @is_counting(veto) and @has_vetoes(veto, sensor) and @has_admitted(veto)
}

spec fn Meter.is_counting(self, veto: Veto) -> Bool {
  @slice_end == veto.slice_start(@latest()) + veto.slice_ns
    and @count == count_between(@hits, @slice_end - veto.slice_ns, @slice_end)
    and every hit in @hits { hit.time <= @latest() }
}

// The vetoes cover just the vetoed time, and each has the count of the hits in it.
spec fn Meter.has_vetoes(self, veto: Veto, sensor: Int) -> Bool {
  (every time: Int {
    (is_in_runs(time, @ended) or is_in_runs(time, @vetoes)) == veto.covers(@hits, time)
  })
    and are_apart(@ended)
    and @vetoed == @ended.sum(run => run.vetoed) + @vetoes.sum(run => run.vetoed)
    and @ended_ns == total_length(@ended)
    and (every run in @ended {
      is_veto_of(run, sensor, @hits)
        and every later in @vetoes { run.span.last + 1 < later.span.first }
    })
    and every run in @vetoes {
      is_veto_of(run, sensor, @hits)
        and run.span.first <= @latest() + 1
        and run.span.last < @slice_end + veto.slice_ns
    }
}

// Just the hits whose times aren't vetoed were let through, and the rest were counted.
pub spec fn Meter.has_admitted(self, veto: Veto) -> Bool {
  @admitted.size + @vetoed == @hits.size and every hit: Hit {
    @admitted.count_of(hit) == if veto.covers(@hits, hit.time) { 0 } else { @hits.count_of(hit) }
  }
}

spec fn Meter.latest(self) -> Int {
  if @hits.last() is some(hit) { hit.time } else { -1 }
}

// No hit has come after `time`, and no veto that has been handed over reaches it.
pub spec fn Meter.is_ready_at(self, time: Int) -> Bool {
  (every hit in @hits { hit.time <= time }) and every run in @ended { run.span.last < time }
}

spec fn Meter.has_ticked(self, before: Meter, veto: Veto, hit: Hit) -> Bool {
  @slice_end == veto.slice_start(hit.time) + veto.slice_ns
    and @count == count_between(before.hits, @slice_end - veto.slice_ns, @slice_end) + 1
}

spec fn Meter.has_followed(self, before: Meter, veto: Veto, hit: Hit) -> Bool {
  is_vetoed = is_in_runs(hit.time, before.vetoes)
  is_on = is_vetoed or is_in_runs(hit.time + 1, before.vetoes)
  is_renewed = @count >= veto.limit or (@count > veto.quiet and is_on)
  (every time: Int {
    is_in_runs(time, @vetoes)
      == (is_in_runs(time, before.vetoes)
        or (is_renewed and hit.time < time < @slice_end + veto.slice_ns))
  })
    and @vetoed == before.vetoed + Int(is_vetoed)
    and @vetoes.sum(run => run.vetoed) == before.vetoes.sum(run => run.vetoed) + Int(is_vetoed)
    and every index, run in @vetoes {
      is_veto_of(run, hit.sensor, before.hits + [hit])
        and run.span.first
          == (if index < before.vetoes.size {
            before.vetoes[index].span.first
          } else {
            hit.time + 1
          })
        and run.span.last < @slice_end + veto.slice_ns
    }
}

// No veto is dropped, and just those that a window could still touch are kept.
pub spec fn Meter.is_released(self, before: Meter, horizon: Int) -> Bool {
  gone = ended_before(before.vetoes, horizon)
  gone + @vetoes == before.vetoes
    and @ended == before.ended + gone
    and @ended_ns == before.ended_ns + total_length(gone)
    and (every run in @vetoes { run.span.last >= horizon })
    and @hits == before.hits
    and @admitted == before.admitted
    and (@slice_end, @count, @vetoed) == (before.slice_end, before.count, before.vetoed)
}

// The vetoes that are kept, without any of their time from `until` on.
pub spec fn Meter.cut_at(self, until: Int) -> List<BlindSpan> {
  latest = @vetoes.last() else return []
  if latest.span.last < until { return @vetoes }
  @vetoes[..@vetoes.size - 1]
    + if latest.span.first < until {
      [BlindSpan { ..latest, span: Span { first: latest.span.first, last: until - 1 } }]
    } else {
      []
    }
}

// These reports give each of a sensor's vetoes before `until` once and whole, with its hits.
pub spec fn Veto.is_reported(
  self,
  reports: [BlindSpan],
  sensor: Int,
  hits: [Hit],
  until: Int,
) -> Bool {
  are_apart(reports)
    and (every run in reports { is_veto_of(run, sensor, hits) })
    and every time: Int {
      is_in_runs(time, reports) == (time < until and @covers(hits, time))
    }
}

spec fn is_veto_of(run: BlindSpan, sensor: Int, hits: [Hit]) -> Bool {
  run.is_veto
    and run.sensor == sensor
    and run.lost == 0
    and run.vetoed == count_between(hits, run.span.first, run.span.last + 1)
}

// They're in order, with time between each two.
spec fn are_apart(runs: [BlindSpan]) -> Bool {
  every later in 0..runs.size {
    every earlier in 0..later { runs[earlier].span.last + 1 < runs[later].span.first }
  }
}

pub spec fn total_length(runs: [BlindSpan]) -> Int {
  runs.sum(run => run.span.last - run.span.first + 1)
}
