// A list of one sensor's blind spans, or of its vetoes, in time order. Each is called a run.

import ./hits { BlindSpan, Span }

// Moves the runs that ended before `horizon` to `ended`.
pub inline fn move_ended(edit runs: List<BlindSpan>, horizon: Int, edit ended: List<BlindSpan>) {
  spec gone = ended_before(old runs, horizon)

  proved require are_in_order(runs)
  claim ended == old ended + gone and gone + runs == old runs
  claim every run in runs { run.span.last >= horizon }

  count = runs.find_where(run => run.span.last >= horizon) else runs.size
  ended.extend(runs[..count])
  runs.remove_range(0, count)
}

// Whether any run shares a nanosecond with a span.
pub inline fn has_run_in(runs: [BlindSpan], span: Span) -> Bool {
  proved require are_in_order(runs)
  claim result == touches(runs, span)

  index = runs.partition_point(run => run.span.last < span.first)
  index < runs.size and runs[index].span.first <= span.last
}

// Claims are written in these terms.

// Two that are next to each other may share a nanosecond.
pub spec fn are_in_order(runs: [BlindSpan]) -> Bool {
  every later in 0..runs.size {
    every earlier in 0..later { runs[earlier].span.last <= runs[later].span.first }
  }
}

pub spec fn is_in_runs(time: Int, runs: [BlindSpan]) -> Bool {
  any run in runs { run.span.first <= time <= run.span.last }
}

pub spec fn touches(runs: [BlindSpan], span: Span) -> Bool {
  any run in runs { run.span.first <= span.last and span.first <= run.span.last }
}

pub spec fn ended_before(runs: [BlindSpan], horizon: Int) -> List<BlindSpan> {
  runs[..runs.find_where(run => run.span.last >= horizon) else runs.size]
}
