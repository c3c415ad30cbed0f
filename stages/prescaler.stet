// Groups one rule's windows into candidates, and keeps the first and every Nth after it.
//
// A candidate is a run of windows that share a nanosecond, directly or through others. It can reach
// across many searches, but its number is known from its first window, so none of them has to wait.

import ./hits { Span }

// A rule keeps one in this many of its candidates.
pub type Prescale = Int where it >= 1

// How many candidates a rule has found, and how many of those it kept.
pub data RuleTally { found: Int = 0, kept: Int = 0 }

pub type Prescaler {
  prescale: Prescale,
  pub readonly tally: RuleTally = RuleTally {},
  // The latest candidate, as far as it's known. Only this one can still grow.
  latest: Span? = none,
  is_latest_kept: Bool = false,
}

pub fn Prescaler.new(prescale: Prescale) -> Prescaler { Prescaler { prescale } }

// Takes a rule's next windows, in time order, and returns those that are part of a kept candidate.
pub fn Prescaler.select(edit self, windows: [Span]) -> List<Span> {
  var selected = List<Span>()
  for window in windows {
    @add(window)
    if @is_latest_kept { selected.push(window) }
  }

  selected
}

// Adds a window to the latest candidate, or begins the next one with it.
fn Prescaler.add(edit self, window: Span) {
  if @latest is some(latest) and window.first <= latest.last {
    // Such a window could join two candidates that have already been numbered.
    if window.first < latest.first { panic("a rule's windows come in time order") }
    @latest = Span { first: latest.first, last: max(latest.last, window.last) }
  } else {
    @latest = window
    @is_latest_kept = @tally.found % @prescale == 0
    @tally.found += 1
    @tally.kept += Int(@is_latest_kept)
  }
}
