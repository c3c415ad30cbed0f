// Counts one sensor's hits in each slice of time, and keeps the record of its vetoes.

import ./hits { BlindSpan, Hit, Span }
import ./trigger { Nanoseconds }

// When to set a sensor aside. Time is cut into slices from 0, and all of a sensor's hits are
// counted in each. Its veto begins 1 ns after the count reaches `limit`, and ends with the first
// later slice that has at most `quiet` hits.
pub data Veto { slice_ns: Nanoseconds where it >= 1, limit: Int, quiet: Int }
  where 0 <= quiet < limit

pub type Meter {
  // The latest hit's slice ends just before this time, and has had `count` hits.
  slice_end: Int = 0,
  count: Int = 0,
  // The vetoes that a window may still touch, oldest first. The last runs to where it would end if
  // no more hits came, so time can pass with nothing to do.
  vetoes: List<BlindSpan> = [],
  pub readonly vetoed: Int = 0,
  // The length of the vetoes that releases have handed over.
  ended_ns: Int = 0,
}

pub fn Meter.new() -> Meter { Meter {} }

// Counts the sensor's next hit, and returns whether it's vetoed.
pub inline fn Meter.add(edit self, veto: Veto, hit: Hit) -> Bool {
  if hit.time >= @slice_end {
    (@slice_end, @count) = ((hit.time / veto.slice_ns + 1) * veto.slice_ns, 0)
  }

  @count += 1
  if edit @vetoes.last() is some(latest) and hit.time <= latest.span.last {
    if @count > veto.quiet {
      latest.span = Span { first: latest.span.first, last: @slice_end + veto.slice_ns - 1 }
    }

    if hit.time < latest.span.first { return false }
    latest.vetoed += 1
    @vetoed += 1
    return true
  }

  if @count >= veto.limit {
    span = Span { first: hit.time + 1, last: @slice_end + veto.slice_ns - 1 }
    @vetoes.push(BlindSpan { sensor: hit.sensor, span, lost: 0, is_veto: true })
  }

  false
}

// Moves the vetoes that ended before `horizon` to `ended`. All the hits before it have to have been
// counted.
pub fn Meter.release(edit self, horizon: Int, edit ended: List<BlindSpan>) {
  if @vetoes.is_empty() { return }
  ended_count = @vetoes.partition_point(run => run.span.last < horizon)
  @ended_ns += length_of(@vetoes[..ended_count])
  ended.extend(@vetoes[..ended_count])
  @vetoes.remove_range(0, ended_count)
}

// Whether a veto that hasn't been handed over has any of a span's time. The answer can't change
// once all the hits from before the span's end have been counted.
pub fn Meter.is_vetoed_in(self, span: Span) -> Bool {
  index = @vetoes.partition_point(run => run.span.last < span.first)
  index < @vetoes.size and @vetoes[index].span.first <= span.last
}

// Returns the vetoes that no release has handed over, as far as they go before `until`. All the
// hits so far have to be from before it.
pub fn Meter.unreported(self, until: Int) -> List<BlindSpan> {
  var vetoes = copy @vetoes
  if vetoes.last() is some(latest) and latest.span.last >= until {
    _ = vetoes.pop()
    if latest.span.first < until {
      vetoes.push(BlindSpan { ..latest, span: Span { first: latest.span.first, last: until - 1 } })
    }
  }

  vetoes
}

pub fn Meter.vetoed_ns(self, until: Int) -> Int { @ended_ns + length_of(@unreported(until)) }

fn length_of(vetoes: [BlindSpan]) -> Int { vetoes.sum(run => run.span.last - run.span.first + 1) }
