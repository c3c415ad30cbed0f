// Lemmas for why adding up the summaries' lengths shows that they leave no gap.

part of exchange

proof fn posts_more(summaries: [Summary], next: Summary, furthest: Int) {
  require furthest >= 0, every summary in summaries { summary.until <= furthest }

  end = max(furthest, next.until)
  claim if are_apart(summaries + [next]) {
    are_apart(summaries)
      and time_posted(summaries + [next], end)
        == time_posted(summaries, furthest) + next.until - next.since
  }

  if are_apart(summaries + [next]) { posts_own_time(summaries, next, end) }
}

proof fn posts_own_time(summaries: [Summary], next: Summary, until: Int) {
  require 0 <= next.since <= next.until
  require every time in next.since..next.until { not is_posted(summaries, time) }
  claim time_posted(summaries + [next], until)
    == time_posted(summaries, until) + max(min(until, next.until) - next.since, 0)

  if until > 0 { posts_own_time(summaries, next, until - 1) }
}
