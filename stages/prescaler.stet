// Groups one rule's windows into candidates, and keeps the first and every Nth after it.
//
// A candidate is a run of windows that share a nanosecond, directly or through others. It can reach
// across many searches, but its number is known from its first window, so none of them has to wait.

import ./hits { Span, contains }

// A rule keeps one in this many of its candidates.
pub type Prescale = Int where it >= 1

// How many candidates a rule has found, and how many of those it kept.
pub data RuleTally { found: Int = 0, kept: Int = 0 }

pub type Prescaler {
  pub readonly prescale: Prescale,
  pub readonly tally: RuleTally = RuleTally {},
  // The latest candidate, as far as it's known. Only this one can still grow.
  latest: Span? = none,
  is_latest_kept: Bool = false,
  // Every window so far, and the candidates that they make.
  seen: ProofOnly<List<Span>> = proof_only([]),
  candidates: ProofOnly<List<Span>> = proof_only([]),
}
  claim are_candidates_of(@candidates, @seen)
  claim @latest == @candidates.last()
  claim @latest is none or @is_latest_kept == ((@candidates.size - 1) % @prescale == 0)
  // Each candidate is counted once, however many searches it reaches across.
  claim @tally.found == @candidates.size
  // One in N is kept, rounded up.
  claim (@tally.kept - 1) * @prescale < @tally.found <= @tally.kept * @prescale

pub fn Prescaler.new(prescale: Prescale) -> Prescaler {
  claim result.prescale == prescale and result.seen.is_empty() and result.tally == RuleTally {}

  Prescaler { prescale }
}

// Takes a rule's next windows, in time order, and returns those that are part of a kept candidate.
pub fn Prescaler.select(edit self, windows: [Span]) -> List<Span> {
  claim @prescale == old @prescale and @seen == old @seen + windows
  claim result == windows.filter(window => @keeps(window))

  // No later window shows an earlier choice to have been wrong.
  claim every window in old @seen { @keeps(window) == (old self).keeps(window) }

  // No burst is cut in two, and a rule with no prescale loses nothing.
  claim every one in @seen {
    every other in @seen {
      if one.first <= other.last and other.first <= one.last { @keeps(one) == @keeps(other) }
    }
  }

  claim if @prescale == 1 { result == windows }

  var selected = List<Span>()
  for index, window in windows {
    invariant @seen == old @seen + windows[..index]

    // Each choice so far is still right, though the candidates have grown since it was made.
    invariant selected == windows[..index].filter(each => @keeps(each))

    spec before = self
    @add(window)
    proof filter_same(windows[..index], each => before.keeps(each), each => @keeps(each))
    if @is_latest_kept { selected.push(window) }
  }

  selected
}

// Adds a window to the latest candidate, or begins the next one with it.
fn Prescaler.add(edit self, window: Span) {
  claim @seen == old @seen + [window] and @keeps(window) == @is_latest_kept
  claim every earlier in old @seen { @keeps(earlier) == (old self).keeps(earlier) }

  @seen = proof_only(@seen + [window])
  if @latest is some(latest) and window.first <= latest.last {
    // Such a window could join two candidates that have already been numbered.
    if window.first < latest.first { panic("a rule's windows come in time order") }
    grown = Span { first: latest.first, last: max(latest.last, window.last) }
    @latest = grown
    @candidates = proof_only(@candidates.with_item_at(@candidates.size - 1, grown))
  } else {
    @latest = window
    @candidates = proof_only(@candidates + [window])
    @is_latest_kept = @tally.found % @prescale == 0
    @tally.found += 1
    @tally.kept += Int(@is_latest_kept)
  }
}

// The claims above are written in these terms.

// Whether a window is part of a candidate whose number is a multiple of the prescale.
spec fn Prescaler.keeps(self, window: Span) -> Bool {
  any number, candidate in @candidates { number % @prescale == 0 and contains(candidate, window) }
}

// They're the windows in time order, with just those that share a nanosecond joined.
spec fn are_candidates_of(candidates: [Span], windows: [Span]) -> Bool {
  (every window in windows {
    any candidate in candidates { contains(candidate, window) }
  })
    and every number, candidate in candidates {
      is_unbroken(candidate, windows)
        and every earlier in 0..number { candidates[earlier].last < candidate.first }
    }
}

// Each of its nanoseconds is in one of the windows, along with the next one.
spec fn is_unbroken(candidate: Span, windows: [Span]) -> Bool {
  every time in candidate.first..candidate.last + 1 {
    is_in_one(time, min(time + 1, candidate.last), windows)
  }
}

spec fn is_in_one(first: Int, last: Int, windows: [Span]) -> Bool {
  any window in windows { window.first <= first and last <= window.last }
}
