// Lemmas for why adding up the summaries' lengths shows that they leave no gap.

part of exchange

proof fn covers_more(summaries: [Summary], next: Summary, furthest: Int) {
  require furthest >= 0, every summary in summaries { summary.until <= furthest }

  end = max(furthest, next.until)
  claim if are_apart(summaries + [next]) {
    are_apart(summaries)
      and time_covered(summaries + [next], end)
        == time_covered(summaries, furthest) + next.until - next.since
  }

  if are_apart(summaries + [next]) { covers_own_time(summaries, next, end) }
}

proof fn covers_own_time(summaries: [Summary], next: Summary, until: Int) {
  require 0 <= next.since <= next.until
  require every time in next.since..next.until { not is_covered(summaries, time) }
  claim time_covered(summaries + [next], until)
    == time_covered(summaries, until) + max(min(until, next.until) - next.since, 0)

  if until > 0 { covers_own_time(summaries, next, until - 1) }
}
