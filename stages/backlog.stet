// Holds the summaries that a trigger has collected, and deals them out a stretch of time at once.
//
// Nothing can interrupt the sorting of a search's hits, or the pinning of its windows. So however
// far a trigger has fallen behind, and however large a batch is, each search has to be small.
//
// This is the only place where a trigger's summaries wait. The readers' summaries don't end
// together, so a few reach past the end of their stretch, and the trigger keeps just what's left of
// those.

import ./cancels
import ./exchange { Delivery }
import ./hits { Hit, Span, at_least }
import ./summaries { Summary, are_true, count_bright }

// Even if each of these starts an event, they take only about a tenth of a second.
const hits_in_a_stretch = 1 << 18

// The summaries that begin before `until`, and weren't in an earlier stretch. With those that were,
// they have all the bright hits from before it.
pub data Stretch { summaries: List<Summary>, until: Int }

pub type Backlog {
  min_charge: u32,
  stretch_size: Size,
  // A larger summary is split. Each reader can have one that reaches across a stretch's end.
  summary_size: Size where it >= 1,
  summaries: Heap<Summary> = Heap(),
  // Every summary of the time before `until` has been added, and those before `dealt` have left.
  pub readonly until: Int = 0,
  pub readonly dealt: Int = 0,
}
  claim is_heap(@summaries.items(), begins_before)

pub fn Backlog.new(
  min_charge: u32,
  readers: Size,
  stretch_size: Size = hits_in_a_stretch,
) -> Backlog {
  require readers >= 1 and stretch_size >= 1
  claim result.min_charge == min_charge and result.summaries.is_empty()

  Backlog { min_charge, stretch_size, summary_size: stretch_size.ceil_div(readers) }
}

// It may fail if its thread is canceled, and the backlog is then of no more use.
pub fn Backlog.add(edit self, take delivery: Delivery) {
  // No hit that's bright enough is dropped or repeated.
  claim if succeeds {
    @until == delivery.until and every hit: Hit {
      @count(hit) == (old self).count(hit) + count_bright(delivery.summaries, hit, @min_charge)
    }
  }

  claim if succeeds and are_true(old @summaries.items()) and are_true(delivery.summaries) {
    are_true(@summaries.items())
  }

  @until = delivery.until
  var left = take delivery.summaries
  while left.pop() is some(summary) {
    invariant every hit: Hit {
      @count(hit) + count_bright(left, hit, @min_charge)
        == (old self).count(hit) + count_bright((old delivery).summaries, hit, @min_charge)
    }

    invariant if are_true(old @summaries.items()) and are_true((old delivery).summaries) {
      are_true(@summaries.items()) and are_true(left)
    }

    if summary.hits.size > @summary_size and @split(summary) is some(pieces) {
      cancels.check()
      left.append(pieces)
    } else {
      @summaries.push(summary, begins_before)
    }
  }
}

// Returns the next stretch, or none once all the time has been dealt.
pub fn Backlog.next(edit self) -> Stretch? {
  claim (result is none) == (old @dealt >= @until)

  // Each hit is dealt once, and no later than the stretch that has its time.
  claim if result is some(stretch) {
    old @dealt < stretch.until <= @until
      and @dealt == stretch.until
      and (every summary in @summaries.items() { summary.since >= stretch.until })
      and is_permutation(stretch.summaries + @summaries.items(), old @summaries.items())
  }

  if @dealt >= @until { return none }
  var stretch = Stretch { summaries: [], until: @until }, size = 0, latest_start = @dealt
  while @summaries.peek() is some(next) and next.since < stretch.until {
    // Summaries that begin together stay together, or a search would get some too soon.
    if size >= @stretch_size and next.since > latest_start {
      stretch.until = next.since
      break
    }

    size += next.hits.size
    latest_start = max(latest_start, next.since)
    stretch.summaries.push(next)
    @summaries.pop(begins_before)
  }

  @dealt = stretch.until
  stretch
}

fn begins_before(a: Summary, b: Summary) -> Bool { a.since < b.since }

// Shares a summary's bright hits among equal lengths of time, or returns none if all its hits have
// the same time. Where they're crowded, a piece may need splitting again.
//
// The trigger picks out its rule's hits in any case. They're picked here too only because this
// makes a copy, and other rules' dim hits would waste its time and memory.
fn Backlog.split(self, summary: Summary) -> List<Summary>? {
  claim if result is some(pieces) {
    (if summary.is_true() { are_true(pieces) }) and every hit: Hit {
      count_bright(pieces, hit, @min_charge) == summary.count_bright(hit, @min_charge)
    }
  }

  hits = summary.hits.value
  var earliest = Int.max_value(), latest = 0
  for hit in hits {
    (earliest, latest) = (min(earliest, hit.time), max(latest, hit.time))
  }

  if earliest >= latest { return none }
  length = (latest - earliest) / (2 + 2 * hits.size / @summary_size) + 1
  parts = @share_out(hits, Span { first: earliest, last: latest }, length)
  var pieces = List<Summary>()
  spec all = parts
  for index, part in take parts {
    invariant are_true(pieces) and every hit: Hit {
      count_bright(pieces, hit, @min_charge) == @count_in(all[..index], hit)
    }

    since = earliest + index * length
    pieces.push(Summary { hits: Frozen.of(part), since, until: min(since + length, latest + 1) })
  }

  pieces
}

// Returns the bright hits in each `length` of a span that has all the hits.
fn Backlog.share_out(self, hits: [Hit], span: Span, length: Int) -> List<List<Hit>> {
  proved require length >= 1 and every hit in hits { span.has(hit.time) }
  claim every hit: Hit {
    @count_in(result, hit) == at_least(hits, @min_charge).count_of(hit)
  }

  claim every index, part in result {
    every hit in part {
      span.has(hit.time) and (hit.time - span.first) / length == index
    }
  }

  var parts = List.filled((span.last - span.first) / length + 1, List<Hit>())
  for at, hit in hits {
    invariant every one: Hit {
      @count_in(parts, one) == at_least(hits[..at], @min_charge).count_of(one)
    }

    if hit.charge >= @min_charge { parts[(hit.time - span.first) / length].push(hit) }
  }

  parts
}

// The claims above are written in these terms.

// How many bright hits just like this one have yet to be dealt.
spec fn Backlog.count(self, hit: Hit) -> Int { count_bright(@summaries.items(), hit, @min_charge) }

spec fn Backlog.count_in(self, parts: [List<Hit>], hit: Hit) -> Int {
  parts.sum(part => at_least(part, @min_charge).count_of(hit))
}
